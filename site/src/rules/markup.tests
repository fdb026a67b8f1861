import ./paste { read_paste }

const tag = `<meta http-equiv="Content-Security-Policy" content="default-src 'none'">`

fn with_head(head: Str) -> Text {
  "<html><head>{head.replace("TAG", tag)}</head><body></body></html>"
}

fn found(text: Str) -> List<Text> { read_paste(text).policies.map(each => each.text()) }

test "a tag that a browser ignores gives no policy, and is skipped" {
  head = each(
    `<img src="/p.gif">TAG`,
    "<div>x</div>TAG",
    "<noscript>TAG</noscript>",
    "<template>TAG</template>",
  )
  expect found(with_head(head)) == []
  expect read_paste(with_head(head)).skipped.has(tag)
}

test "text, a later element and what's inside the head's own elements don't end the head" {
  head = each(
    `<title>Shop</title><noscript><img src="/p.gif"></noscript>TAG`,
    `{% include 'seo' %}TAG`,
    `TAG<img src="/p.gif">`,
  )
  expect found(with_head(head)) == ["default-src 'none'"]
}
