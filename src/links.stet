// Two posts are the same story if their links are the same once they've been normalized. Merging
// two different pages could make an account look redundant, so this only removes what's known not
// to choose the page.
import url

// An http or https address, as `normalize` spells it.
pub type Link = distinct Text where it.size <= 4_000

// Returns none unless the text is a whole http or https address, with no user name or password.
pub fn normalize(typed: Str) -> Link? {
  repaired = try url.repair(typed)
  parts = try url.parse(repaired)
  scheme = try parts.normalized_scheme()
  default_port = try default_port_of(scheme)
  if parts.userinfo is not none { return none }

  var link = "{scheme}://{try parts.normalized_host()}"
  if parts.port is some(port) and port != default_port { link.add(":{port}") }
  link.add(if parts.path.is_empty() { "/" } else { url.remove_dot_segments(parts.path) })

  params = (parts.query else "").split('&').filter(param => param != "" and not is_tracking(param))
  if not params.is_empty() { link.add("?{params.join("&")}") }
  if parts.fragment is some(fragment) and is_page_route(fragment) { link.add("#{fragment}") }
  Link.of(link)
}

table default_port_of(scheme: Str) -> u16? {
  "http"  => 80
  "https" => 443
  else    => none
}

const tracking_params: List<Text> = ["fbclid", "gclid", "mc_cid", "mc_eid", "msclkid"]

fn is_tracking(param: Str) -> Bool {
  name = param.cut('=').0.lower_ascii()
  name.starts_with("utm_") or tracking_params.has(name)
}

// Most fragments only scroll the page, but single-page sites choose the page by ones like these.
fn is_page_route(fragment: Str) -> Bool { fragment.has('/') or fragment.starts_with("!") }
