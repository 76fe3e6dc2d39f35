import random

test "spellings of one page are one link" {
  typed = each(
    "https://example.com/a?id=1",
    " HTTPS://Example.COM.:443/a?id=1 ",
    "https://example.com/b/../a?id=1#comments",
    "https://example.com/a?utm_source=mail&id=1&&fbclid=x&UTM_Medium",
  )

  expect normalize(typed) == Link("https://example.com/a?id=1")
}

expect normalize("http://example.com?utm_source=x") == Link("http://example.com/")

expect normalize("http://example.com/café au lait")
  == Link("http://example.com/caf%C3%A9%20au%20lait")

test "whatever may choose a different page is kept" {
  typed = each(
    "http://example.com:443/a",
    "https://www.example.com/A/",
    "https://example.com/a?b=2&a=1&utmost=3",
    "https://example.com/#/story/7",
    "https://example.com/#!story",
  )

  expect normalize(typed) == Link(typed)
}

test "only a whole web address is a link" {
  typed = each(
    "",
    "example.com/a",
    "//example.com/a",
    "https:///a",
    "javascript://example.com/%0Aalert(1)",
    "https://ann:secret@example.com/",
    "https://example.com/a\nb",
  )

  expect normalize(typed) is none
}

test "a link may be 4,000 bytes" {
  longest = "https://example.com/".pad_end(4_000, 'a')
  expect normalize(longest) is not none and normalize("{longest}a") is none
}

// Otherwise a link that's copied from a timeline and posted would be a new story.
test "a normalized link stays as it is" (rest: Text) {
  start = each("http://", "https://example.com/", "https://example.com/?", "https://example.com/#")
  if normalize("{start}{rest}") is some(link) { expect normalize(Text(link)) == link }
}

const plain = "ABCDEFGHIJKLMNOPQRSTUVWXYZabcdefghijklmnopqrstuvwxyz0123456789-._~()'"

test "every escape has one spelling, and only the listed characters' are plain" {
  (start, byte) = (each("/x", "/?x", "/#/x"), u8(each(0..256)))
  (high, low) = ((byte / 16).hex(1), (byte % 16).hex(1))
  escape = "%{each(high, high.upper_ascii())}{each(low, low.upper_ascii())}"
  saved = if plain.bytes.has(byte) { "{Char(byte)}" } else { escape.upper_ascii() }
  expect normalize("https://example.com{start}{escape}")
    == Link("https://example.com{start}{saved}")
}

test "a % that starts no escape doesn't become one" {
  typed = each("%%341", "%4%31", "%%34%31")
  expect normalize("https://example.com/?{typed}") == Link("https://example.com/?%2541")
  expect normalize("https://example.com/?100%&%%34g") == Link("https://example.com/?100%&%4g")
}

test "a stored link matches by today's rules" {
  stored = each("/%7ex", "/~x?%75tm_source=mail", "/~x#:~:text=a/b")
  expect Link("https://example.com{stored}").page() == "https://example.com/~x"
}

// Whatever a rule about links looks for, and a % that's no escape.
const pieces: List<Text> = [
  "/", "/", "?", "&", "=", "#", "#/", "!", ":", "~", ":~:", ".", "..", "utm_", "gclid", "a", "4",
  "1", "%", "%2F", "%3A", "%25", "%C3%BC", "%7E", ";", "(", ")", "'",
]

// Changes the case of some escapes' digits, and escapes some plain characters.
fn respelled_at_random(text: Str, edit rng: random.Rng) -> Text {
  var typed = "", digits_left = 0
  for at, byte in text.bytes {
    spelling = if digits_left > 0 {
      digits_left -= 1
      "{Char(byte)}"
    } else if plain.bytes.has(byte) and rng.below(2) == 0 {
      "%{byte.hex(2)}"
    } else {
      if byte == '%' and text.slice(at + 1, at + 3)?.parse_digits(16) is not none {
        digits_left = 2
      }

      typed.add("{Char(byte)}")
      continue
    }

    typed.add(if rng.below(2) == 0 { spelling.lower_ascii() } else { spelling.upper_ascii() })
  }

  typed
}

test "no way of spelling a link, and no highlight, makes it another" {
  var rng = random.new(1)
  for _ in 0..20_000 {
    page = List.filled_by(rng.below(10), _ => pieces[rng.below(pieces.size)]).join("")
    link = normalize("https://example.com/{page}") else panic("{page} is refused")
    expect normalize(Text(link)) == link

    // A fragment that ends in `:~` would start the highlight sooner.
    may_highlight = not page.ends_with(":~") and not page.ends_with(":%7E")
    highlight = if page.has('#') { ":~:text=a/b" } else { "#:~:text=a/b" }
    typed = if may_highlight and rng.below(2) == 0 { page + highlight } else { page }
    expect normalize("https://example.com/{respelled_at_random(typed, edit rng)}") == link
  }
}

// Parameters that may choose the page, as they're saved, and ones that never do.
const choosing: List<Text> = [
  "id=2", "id=3", "q", "?", "to=/a?utm_source=x", "utmost=1", "x=gclid", "q=(O'Neil)",
  "utm_source=x;id=2", "utm_source=x;id=3", "id=2;utm_source=x", "fbclid;", ";",
]

const spare: List<Text> = ["", "utm_source=x", "UTM_a=b/c", "fbclid=y", "gclid", "utm_a=b%3Bc"]

// Returns some parameters as they might be typed, and as they should be saved, each with its `?`.
fn some_params(edit rng: random.Rng) -> (Text, Text) {
  var typed = List<Text>(), saved = List<Text>()
  for _ in 0..rng.below(5) {
    is_kept = rng.below(2) == 0
    param = if is_kept { choosing[rng.below(choosing.size)] } else { spare[rng.below(spare.size)] }
    typed.push(param)
    if is_kept { saved.push(param) }
  }

  (
    if typed.is_empty() { "" } else { "?{typed.join("&")}" },
    if saved.is_empty() { "" } else { "?{saved.join("&")}" },
  )
}

test "a query and a fragment each keep just the parameters that may choose the page" {
  var rng = random.new(1)
  for _ in 0..20_000 {
    (query, saved_query) = some_params(edit rng)
    (params, saved_params) = some_params(edit rng)
    route = ["", "top", "/p", "!p", "/p&gclid"][rng.below(5)]
    highlight = ["", ":~:text=a/b", ":~:text=a?id=2;"][rng.below(3)]
    typed = respelled_at_random("a{query}#{route}{params}{highlight}", edit rng)

    is_kept = route is not "" | "top" or saved_params.has('/')
    fragment = if is_kept { "#{route}{saved_params}" } else { "" }
    expect normalize("https://example.com/{typed}")
      == Link("https://example.com/a{saved_query}{fragment}")
  }
}
