import json
import tasks
import server/scenarios {
  Reply, anonymous, as_user, checkpoint, count_writes_containing, fill_in_path, served_routes,
  start, start_command, stored_rows, wait,
}
import ./helpers { log_in, sign_up, with_server }
import ./main

const right_code = "blue-heron-at-noon"

fn join_with(name: Str, code: Str?) -> Reply {
  var body = json.object().put("name", name).put("password", "{name} password")
  if code is some(text) { body = body.put("code", text) }
  anonymous().post("/join", body.finish())
}

fn is_wrong_code(reply: Reply) -> Bool {
  reply.status() == 403 and reply.text_at("error") == "wrong_code"
}

test "with a join code, only those who know it can join, and members don't need it" with scenarios {
  with_server(() => {
    ann = sign_up("ann")
    start(["JOIN_CODE={right_code}"])
    expect ann.get("/timeline").status() == 200 and log_in("ann").get("/timeline").status() == 200

    rows = stored_rows()
    expect is_wrong_code(join_with("bo", none))
    expect is_wrong_code(join_with("bo", "Blue-heron-at-noon"))
    expect is_wrong_code(join_with("ann", none))
    expect stored_rows() == rows

    expect join_with("ann", right_code).status() == 409
    expect as_user("bo").with_login(join_with("bo", right_code)).get("/timeline").status() == 200
  })
}

// test/empty_join_code.sh has the empty one.
test "the server doesn't start with a join code of under 16 characters" with scenarios {
  code = each("short", "x".repeat(15), "é".repeat(15))
  scenarios.run(main.main, autostart: false, settings: ["JOIN_CODE={code}", "PORT=8090"], () => {
    server = start_command("")
    expect server.wait_for_exit(10s) == 2 and server.stderr().contains("JOIN_CODE")
    expect not server.stderr().contains(code)
  })
}

test "16 characters are enough, and are counted and matched just as they're written"
    with scenarios {
  code = each("x".repeat(16), "é".repeat(16), " fourteen chars ")
  with_code(code, () => expect join_with("ann", code).status() == 200)
}

fn with_code(code: Str, scene: fn()) {
  scenarios.run(main.main, settings: ["JOIN_CODE={code}"], scene)
}

fn member_count() -> Int { stored_rows("kit_people").size }

// Returns what a guess might be in JSON: the right code with one edit, or no text at all.
fn wrong_codes() -> List<Text> {
  var texts = List<Text>()
  for at in 0..right_code.size {
    (before, after) = (right_code[..at], right_code[at + 1..])
    texts += [Text(before), "{before}{after}", "{before}X{after}"]
  }

  for extra in [" ", "\n", "\0", "x"] { texts += ["{extra}{right_code}", "{right_code}{extra}"] }
  texts.map(text => json.quote(text)) + ["null", "true", "0", "\{}", `["blue-heron-at-noon"]`]
}

fn guess(code: Str) -> Text {
  "\{\"name\":\"eve\",\"password\":\"eve password\",\"code\":{code}}"
}

test "nothing but the exact code is right, in JSON or in a form" with scenarios {
  with_code(right_code, () => {
    for code in wrong_codes() { expect is_wrong_code(anonymous().post("/join", guess(code))) }
    for body in ["", "\{", "[]"] { expect is_wrong_code(anonymous().post("/join", body)) }

    form = "name=eve&password=eve+password"
    for rest in ["", "&code", "&code=", "&code={right_code}+", "&code=%ff"] {
      expect is_wrong_code(anonymous().post("/join", "{form}{rest}", :form))
    }

    expect member_count() == 0
    expect anonymous().post("/join", "{form}&code={right_code}", :form).status() == 200
    expect member_count() == 1
  })
}

// This finds each route by itself.
test "no route makes a member without the code, whoever asks" with scenarios {
  with_code(right_code, () => {
    for i, (method, pattern) in served_routes() {
      // A route may end its caller's session or account, so each has a new one.
      member = as_user("m{i}").with_login(join_with("m{i}", right_code))
      for path in fill_in_path(pattern, ["eve"]) {
        for caller in [anonymous(), member] {
          before = member_count()
          _ = caller.call(method, path, if method == "GET" { "" } else { guess(`"no"`) })
          expect member_count() <= before
        }
      }
    }
  })
}

test "the code is in no reply, log or file" with scenarios {
  with_server(() => {
    since = checkpoint()
    start(["JOIN_CODE={right_code}"])
    repeater = anonymous().with_header("idempotency-key", "first")
    replies = [
      repeater.post("/join", guess(json.quote(right_code))),
      repeater.post("/join", guess(json.quote(right_code))),
      anonymous().post("/join?code={right_code}", guess(json.quote("{right_code}!"))),
      anonymous().post("/join", "\{\"code\":\"{right_code}\","),
      anonymous().post("/login", guess(json.quote(right_code))),
      join_with("bo", none),
      join_with("", right_code),
    ]

    wait(1m)
    expect member_count() == 1 and count_writes_containing("eve") > 0
    expect not replies.any(reply => reply.contains(right_code))
    expect since.places_reached(right_code) == [] and count_writes_containing(right_code) == 0
    expect not since.output().contains(right_code)
  })
}

test "of those who join at the same time, only the ones with the code get in" with scenarios {
  with_code(right_code, () => {
    replies = simulate(only: [], () => tasks.map_index(4, i => {
      join_with("m{i / 2}", if i % 2 == 0 { "a wrong guess" } else { right_code })
    }))

    expect replies.map(reply => reply.status()) == [403, 200, 403, 200] and member_count() == 2
  })
}
