// What the tests of routes share. They run the real server on a simulated network, disk and clock.
import json { Json }
import server/scenarios { Reply, TestClient, anonymous, as_user, move_clock, wait }
import ./follows { Followed }
import ./main

pub fn with_server(scenario: fn()) { scenarios.run(main.main, scenario) }

// Starts the server on an embedded data folder, which an earlier release saved.
pub fn with_old_data(folder: [(Str, [u8])], autostart: Bool = true, scenario: fn()) {
  paths = folder.map(((name, _)) => "data/{name}")
  files = List.filled_by(paths.size, i => (paths[i][..], folder[i].1[..]))
  scenarios.run(main.main, autostart, files: files, scenario)
}

pub fn sign_up(name: Str) -> TestClient { enter("/join", name) }

// One address may sign up 600 members in an hour.
pub fn sign_up_many(names: [Text]) -> List<TestClient> {
  names.chunks(500).list().flat_map(batch => {
    wait(1h, jumps: 2)
    batch.map(name => sign_up(name))
  })
}

pub fn log_in(name: Str) -> TestClient { enter("/login", name) }

fn enter(path: Str, name: Str) -> TestClient {
  as_user(name).with_login(anonymous().post(path, "name={name}&password={name}+password", :form))
}

// Posts a page of example.com.
pub fn post_link(person: TestClient, page: Str, topics: [Str] = []) -> Reply {
  body = json.object().put("link", "https://example.com/{page}").put("topics", topics)
  person.post("/posts", body.finish())
}

pub fn repost_story(person: TestClient, story: Str) -> Reply {
  person.post("/stories/{story}/reposts", "")
}

pub fn set_preferences(reader: TestClient, topics: [Text], daily_limit: Int) -> Reply {
  body = json.object().put("topics", topics).put("daily_limit", daily_limit)
  reader.put("/preferences", body.finish())
}

pub fn start_following(reader: TestClient, name: Str) {
  expect reader.put("/follows/{name}", `{"pinned":false}`).status() == 204
}

pub fn pin(reader: TestClient, name: Str) {
  expect reader.put("/follows/{name}", `{"pinned":true}`).status() == 204
}

// Returns the reader's follows, with a star after each pin.
pub fn follows_of(reader: TestClient) -> Text {
  followed = json.decode<List<Followed>>(reader.get("/follows").json_at("follows"))
  followed.map(it => if it.pinned { "{it.account}*" } else { "{it.account}" }).join(" ")
}

pub fn list_one(reader: TestClient, name: Str) {
  expect reader.put("/draft/{name}", "").status() == 204
}

// Replaces what's listed. `names` has spaces between them.
pub fn list_all(reader: TestClient, names: Str) -> Reply {
  reader.put("/draft", json.object().put("accounts", names.words().list()).finish())
}

pub fn copy_suggestion(reader: TestClient) -> Reply {
  reader.put("/draft", `{"from":"suggestion"}`)
}

pub fn copy_follows(reader: TestClient) -> Reply { reader.put("/draft", `{"from":"current"}`) }

pub fn switch_to_draft(reader: TestClient) -> Reply { reader.post("/draft/switch", "") }

// `names` has spaces between them.
pub fn exclude(reader: TestClient, names: Str) {
  for name in names.words() { expect reader.put("/exclusions/{name}", "").status() == 204 }
}

pub fn exclusions_of(reader: TestClient) -> Text {
  json.decode<List<Text>>(reader.get("/exclusions").json_at("accounts")).join(" ")
}

data Named is Json { account: Text }

// Returns the names in a reply's list of accounts, with spaces between them.
pub fn names_at(reply: Reply, field: Str) -> Text {
  json.decode<List<Named>>(reply.json_at(field)).map(entry => entry.account).join(" ")
}

pub fn draft_of(reader: TestClient) -> Text { names_at(reader.get("/draft"), "accounts") }

pub fn suggestion_of(reader: TestClient) -> Text { names_at(reader.get("/suggestion"), "accounts") }

data Entry is Json { link: Text, outcome: Text? }
data Entries is Json { stories: List<Entry>, next: Text? }

// Returns the pages of example.com in a timeline or a comparison, in order, each with any outcome.
// It follows `next` to the end.
pub fn pages_in(reader: TestClient, route: Str, query: Str = "") -> List<Text> {
  var found = List<Text>(), from = ""
  loop {
    reply = json.decode<Entries>(reader.get("{route}?{query}&from={from}").body)
    for entry in reply.stories {
      page = entry.link.trim_prefix("https://example.com/")
      found.push(if entry.outcome is some(outcome) { "{page} {outcome}" } else { Text(page) })
    }

    from = reply.next else return found
  }
}

pub fn compared(reader: TestClient, query: Str = "") -> List<Text> {
  pages_in(reader, "/comparison", query)
}

pub fn refusal(reply: Reply) -> Text { "{reply.status()} {reply.text_at("error")}" }

// Returns Ann at 17:00. She has no topics and a limit of 3, follows Bo, Cy and Pat, and has pinned
// Pat. These pages were posted that day:
//
//     08:00  Scout  a b
//     11:00  Bo     a c
//     12:00  Pat    p
//     13:00  Loud   d e f
//     16:00  Cy     a c
pub fn play_anns_day() -> TestClient {
  ann = sign_up("Ann")
  posters = ["Scout", "Bo", "Pat", "Loud", "Cy"].map(name => sign_up(name))
  expect set_preferences(ann, [], daily_limit: 3).status() == 204
  for name in ["Bo", "Cy"] { start_following(ann, name) }
  pin(ann, "Pat")

  // A scene starts at 09:00, so the first of these is at 08:00 on the next day.
  for i, (hours, pages) in [(23, "a b"), (3, "a c"), (1, "p"), (1, "d e f"), (3, "a c")] {
    move_clock(1h * hours)
    for page in pages.words() { expect post_link(posters[i], page).status() == 201 }
  }

  move_clock(1h)
  log_in("Ann")
}
