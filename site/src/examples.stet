// Policies to try the page with. The first is there on a first visit.
import ./rules/kinds { Kind }

pub data Example { title: Text, site: Text, pasted: Text, kind: Kind = :script, address: Text }

pub const inherited = Example {
  title: "A policy that grew over the years",
  site: "https://shop.example",
  pasted: """
    default-src 'self';
    script-src 'self' *.cdn.example js.cdn.example https://pay.example/v3/ 'nonce-r4Nd0m' 'unsafe-inline';
    style-src 'self' 'unsafe-inline';
    img-src https: data: images.shop.example;
    child-src https://pay.example;
    object-src 'none';
    script-src https://stats.example
    """,
  address: "https://cdn.example/app.js",
}

const layered = Example {
  title: "Three headers in one response",
  site: "https://news.example",
  pasted: """
    HTTP/2 200
    content-type: text/html
    content-security-policy: default-src 'self'; frame-src *.video.example; img-src *
    content-security-policy: default-src 'self' https://static.example; frame-ancestors 'none'
    content-security-policy-report-only: default-src https:; report-uri /reports
    """,
  kind: :frame,
  address: "https://player.video.example/embed/42",
}

const strict = Example {
  title: "A strict policy, with nonces",
  site: "https://bank.example",
  pasted: """
    add_header Content-Security-Policy "script-src 'nonce-k3Yx9' 'strict-dynamic' https: 'unsafe-inline'; object-src 'none'; base-uri 'none'" always;
    """,
  address: "/app.js",
}

const mistaken = Example {
  title: "A meta tag full of mistakes",
  site: "https://blog.example",
  pasted: """
    <meta http-equiv="Content-Security-Policy" content="
      default-src 'self';
      scirpt-src https://cdn.example;
      img-src self data *photos.example https://cdn.example/images;
      style-src 'self' 'unsafe-inlne' font-src https://fonts.example;
      frame-ancestors 'none'">
    """,
  kind: :image,
  address: "https://cdn.example/images/cat.png",
}

pub const all: List<Example> = [inherited, layered, strict, mistaken]
