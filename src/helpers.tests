// What the tests of routes share. They run the real server on a simulated network, disk and clock.
import json
import server/scenarios { Reply, TestClient, anonymous, as_user }
import ./main

pub fn with_server(scenario: fn()) { scenarios.run(main.main, scenario) }

pub fn sign_up(name: Str) -> TestClient { enter("/join", name) }

pub fn log_in(name: Str) -> TestClient { enter("/login", name) }

fn enter(path: Str, name: Str) -> TestClient {
  as_user(name).with_login(anonymous().post(path, "name={name}&password={name}+password", :form))
}

// Posts a page of example.com.
pub fn post_link(person: TestClient, page: Str, topics: [Str] = []) -> Reply {
  body = json.object().put("link", "https://example.com/{page}").put("topics", topics)
  person.post("/posts", body.finish())
}

pub fn start_following(reader: TestClient, name: Str) {
  expect reader.put("/follows/{name}", `{"pinned":false}`).status() == 204
}

pub fn pin(reader: TestClient, name: Str) {
  expect reader.put("/follows/{name}", `{"pinned":true}`).status() == 204
}
