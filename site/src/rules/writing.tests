test "a delivered policy can be pasted back" (delivery: Delivery) {
  text = "img-src 'self'; report-uri /a?b&amp;c"
  expect paste.read_paste(delivered(text, delivery)).policies
    == [policy.read_policy(text, delivery: delivery)]
}
