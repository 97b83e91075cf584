import time

test "a series that was listed without a span is looked at for every moment that can be sent" {
  for sent in ["0000-01-01T00:00:00Z", "9999-12-31T23:59:59.999999Z"] {
    expect Span {}.has(time.parse(sent) else panic("it's a time"))
  }
}
