import json
import server/scenarios { Reply, anonymous, as_user, checkpoint, start, start_command, stored_rows }
import ./helpers { log_in, sign_up, with_server }
import ./main

const right_code = "blue-heron-at-noon"

fn join_with(name: Str, code: Str?) -> Reply {
  var body = json.object().put("name", name).put("password", "{name} password")
  if code is some(text) { body = body.put("code", text) }
  anonymous().post("/join", body.finish())
}

fn is_wrong_code(reply: Reply) -> Bool {
  reply.status() == 403 and reply.text_at("error") == "wrong_code"
}

test "with a join code, only those who know it can join, and members don't need it" with scenarios {
  with_server(() => {
    ann = sign_up("ann")
    start(["JOIN_CODE={right_code}"])
    expect ann.get("/timeline").status() == 200 and log_in("ann").get("/timeline").status() == 200

    rows = stored_rows()
    expect is_wrong_code(join_with("bo", none))
    expect is_wrong_code(join_with("bo", "Blue-heron-at-noon"))
    expect is_wrong_code(join_with("ann", none))
    expect stored_rows() == rows

    expect join_with("ann", right_code).status() == 409
    expect as_user("bo").with_login(join_with("bo", right_code)).get("/timeline").status() == 200
  })
}

test "the server doesn't start with a join code of under 16 characters" with scenarios {
  code = each("", "short", "x".repeat(15), "é".repeat(15))
  scenarios.run(main.main, autostart: false, settings: ["JOIN_CODE={code}", "PORT=8090"], () => {
    server = start_command("")
    expect server.wait_for_exit(10s) == 2 and server.stderr().contains("JOIN_CODE")
    expect code == "" or not server.stderr().contains(code)
  })
}
