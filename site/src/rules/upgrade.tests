import ./helpers { request }
import ./policy { read_policy }
import ./kinds

test "a secure page's images are upgraded, and its insecure scripts are mixed content" {
  expect transport([], request(:image, "http://a.example")) == :upgraded_by_browser
  expect transport([], request(:image, "http://192.0.2.1")) == :mixed_content
  expect transport([], request(:script, "http://a.example")) == :mixed_content
  expect transport([], request(:script, "http://localhost")) == :as_typed
  expect transport([], request(:script, "https://a.example")) == :as_typed
}

test "one policy's upgrade-insecure-requests changes the address for them all" {
  policies = [read_policy("script-src https:"), read_policy("upgrade-insecure-requests")]
  expect as_sent(policies, request(:script, "http://a.example/a.js")).target.text()
    == "https://a.example/a.js"
  expect as_sent(policies, request(:connection, "ws://a.example:81")).target.text()
    == "wss://a.example:81/"
  expect as_sent(policies, request(:frame, "http://a.example:443")).target.text()
    == "https://a.example/"
}

test "an embedding page has no path, and isn't upgraded" {
  sent =
    as_sent([read_policy("upgrade-insecure-requests")], request(:ancestor, "http://a.example/b"))
  expect sent.target.text() == "http://a.example/"
}

test "a video that's reached by a redirect is upgraded before it's tested" {
  video = Request { ..request(:media, "http://a.example/b.mp4"), is_redirected: true }
  expect transport([read_policy("media-src https:")], video) == :upgraded_by_browser
}

test "with upgrade-insecure-requests, a redirect to http is the same as one to https" (
  picks: List<(u8, List<u8>)>,
) {
  policies = [helpers.policy_from(picks), read_policy("upgrade-insecure-requests")]
  for kind in kinds.Kind.all.filter(it => it.has_address and it is not :base | :ancestor) {
    plain = Request { ..request(kind, "http://a.example/b"), is_redirected: true }
    secure = Request { ..request(kind, "https://a.example/b"), is_redirected: true }
    expect as_sent(policies, plain) == secure
  }
}
