// A scene that the tests of advice share, and ways to read its replies.
import json { Json }
import server/scenarios { Reply, TestClient, move_clock }
import ./helpers { post_link, set_preferences, sign_up, start_following }
import ./redundancy { Verdict }
import ./suggestion { Addition }

// Ann reads about law, and follows Echo, Gossip and Slow. Scout is first with every story on law,
// and Echo only repeats Slow.
pub fn set_up_office() -> TestClient {
  (ann, scout, slow) = (sign_up("ann"), sign_up("scout"), sign_up("slow"))
  (echo, gossip) = (sign_up("echo"), sign_up("gossip"))
  expect set_preferences(ann, ["law"], daily_limit: 10).status() == 204
  for name in ["echo", "gossip", "slow"] { start_following(ann, name) }

  for page in ["ruling", "appeal", "scoop"] { _ = post_link(scout, page, ["Law"]) }
  _ = post_link(gossip, "party", ["fun"])
  move_clock(6h)
  for page in ["ruling", "appeal"] { _ = post_link(slow, page) }
  move_clock(1h)
  _ = post_link(echo, "ruling")
  ann
}

pub fn verdicts_in(reply: Reply) -> List<Verdict> {
  json.decode<List<Verdict>>(reply.json_at("follows"))
}

pub fn redundant_follows(reader: TestClient) -> List<Text> {
  verdicts = verdicts_in(reader.get("/redundancy"))
  verdicts.filter(verdict => verdict.redundant).map(verdict => verdict.account)
}

pub fn verdict_on(reader: TestClient, account: Str) -> Text {
  verdicts = verdicts_in(reader.get("/redundancy"))
  verdict = verdicts.first_where(it => it.account == account) else panic("not followed")
  "lost {verdict.lost}, delayed {verdict.delayed}"
}

data Suggested is Json { account: Text, gain: Int }

// Returns each suggested account with its gain.
pub fn gains(reader: TestClient) -> Text {
  accounts = json.decode<List<Suggested>>(reader.get("/suggestion").json_at("accounts"))
  accounts.map(it => "{it.account} {it.gain}").join(", ")
}

data Totals is Json { accounts: Int, posts: Int, busiest_day: Int, stories: Int, coverage: Int }

pub fn totals_at(reply: Reply, field: Str) -> (Int, Int, Int, Int, Int) {
  totals = json.decode<Totals>(reply.json_at(field))
  (totals.accounts, totals.posts, totals.busiest_day, totals.stories, totals.coverage)
}

// Returns each account that could be added, with its gain, its posts and the days over.
pub fn could_add(draft: Reply) -> Text {
  additions = json.decode<List<Addition>>(draft.json_at("could_add"))
  additions.map(it => "{it.account} {it.gain} {it.posts} {it.days_over}").join(", ")
}

// Returns a post as the comparison would show it.
pub fn delivery_by(account: Str, post: Reply) -> Text {
  json.object().put("at", post.text_at("at")).put("via", account).finish()
}
