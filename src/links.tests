test "spellings of one page are one link" {
  typed = each(
    "https://example.com/a?id=1",
    " HTTPS://Example.COM.:443/a?id=1 ",
    "https://example.com/b/../a?id=1#comments",
    "https://example.com/a?utm_source=mail&id=1&&fbclid=x&UTM_Medium",
  )

  expect normalize(typed) == Link("https://example.com/a?id=1")
}

expect normalize("http://example.com?utm_source=x") == Link("http://example.com/")

expect normalize("http://example.com/café au lait")
  == Link("http://example.com/caf%C3%A9%20au%20lait")

test "whatever may choose a different page is kept" {
  typed = each(
    "http://example.com:443/a",
    "https://www.example.com/A/",
    "https://example.com/a?b=2&a=1&utmost=3",
    "https://example.com/#/story/7",
    "https://example.com/#!story",
  )

  expect normalize(typed) == Link(typed)
}

test "only a whole web address is a link" {
  typed = each(
    "",
    "example.com/a",
    "//example.com/a",
    "https:///a",
    "javascript://example.com/%0Aalert(1)",
    "https://ann:secret@example.com/",
    "https://example.com/a\nb",
  )

  expect normalize(typed) is none
}

test "a link may be 4,000 bytes" {
  longest = "https://example.com/".pad_end(4_000, 'a')
  expect normalize(longest) is not none and normalize("{longest}a") is none
}

// Otherwise a link that's copied from a timeline and posted would be a new story.
test "a normalized link stays as it is" (rest: Text) {
  start = each("http://", "https://example.com/", "https://example.com/?", "https://example.com/#")
  if normalize("{start}{rest}") is some(link) { expect normalize(Text(link)) == link }
}
