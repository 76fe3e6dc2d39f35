// Two posts are the same story if their links are the same once they've been normalized. Merging
// two different pages could make an account look redundant, so this only removes what's known not
// to choose the page.
import url

// An http or https address, as `normalize` spelled it when it was saved.
pub type Link = distinct Text where it.size <= 4_000

// Returns none unless the text is a whole http or https address, with no user name or password.
pub fn normalize(typed: Str) -> Link? {
  repaired = try url.repair(typed)
  parts = try url.parse(repaired)
  scheme = try parts.normalized_scheme()
  default_port = try default_port_of(scheme)
  if parts.userinfo is not none { return none }

  var link = "{scheme}://{try parts.normalized_host()}"
  if parts.port is some(port) and port != default_port { link.add(":{port}") }

  // The escapes come first, so that the other rules meet only one spelling.
  path = respell(parts.path)
  link.add(if path.is_empty() { "/" } else { url.remove_dot_segments(path) })

  link.add(kept_params(respell(parts.query else "")))

  // What follows `:~:` tells a browser which words to highlight.
  whole_fragment = respell(parts.fragment else "")
  (route, route_query) = whole_fragment.cut_text(":~:").0.cut('?')
  fragment = "{route}{kept_params(route_query else "")}"
  if is_page_route(fragment) { link.add("#{fragment}") }
  Link.of(link)
}

// Returns the text that links are matched by. A stored link keeps the spelling that it was saved
// with, which may not be today's.
pub fn Link.page(self) -> Text { Text(normalize(Text(self)) else self) }

// The characters that mean the same whether or not they're escaped.
const needs_no_escape =
  ascii_set_where(c => c.is_letter() or c.is_digit() or "-._~()'".bytes.has(c))

// Writes those characters plain, and every other escape in upper case.
fn respell(part: Str) -> Text {
  var spelled = "", rest = part
  loop {
    (plain, after_percent) = rest.cut('%')
    spelled.add(plain)
    rest = after_percent else return spelled
    if escaped_byte(rest) is some(byte) {
      spelled.add(
        if needs_no_escape.has(byte) { "{Char(byte)}" } else { "%{rest[..2].upper_ascii()}" }
      )
      rest = rest[2..]
    } else {
      // A query may have a % that starts no escape, and it mustn't start one now: %%341 isn't %41.
      spelled.add(if starts_with_hex_pair(rest) { "%25" } else { "%" })
    }
  }
}

// Reads the two hex digits that follow an escape's %.
fn escaped_byte(digits: Str) -> u8? { u8.of(try (try digits.slice(0, 2)).parse_digits(16)) }

// Either digit may be plain or escaped.
fn starts_with_hex_pair(text: Str) -> Bool {
  var rest = text
  for _ in 0..2 {
    size = if rest.starts_with("%") { 3 } else { 1 }
    digit = rest.slice(0, size)?.percent_decode() else return false
    if digit.parse_digits(16) is none { return false }
    rest = rest[size..]
  }

  true
}

table default_port_of(scheme: Str) -> u16? {
  "http"  => 80
  "https" => 443
  else    => none
}

// Returns the query's parameters that may choose the page, after a `?` if there are any.
fn kept_params(query: Str) -> Text {
  params = query.split('&').filter(param => param != "" and not is_tracking(param))
  if params.is_empty() { "" } else { "?{params.join("&")}" }
}

const tracking_params: List<Text> = ["fbclid", "gclid", "mc_cid", "mc_eid", "msclkid"]

fn is_tracking(param: Str) -> Bool {
  if param.has(';') { return false }  // Some sites start another parameter there.
  name = param.cut('=').0.lower_ascii()
  name.starts_with("utm_") or tracking_params.has(name)
}

// Most fragments only scroll the page, but single-page sites choose the page by ones like these.
fn is_page_route(fragment: Str) -> Bool { fragment.has('/') or fragment.starts_with("!") }
