import server/scenarios
import ./helpers { sign_up, with_server }

test "a daily limit is saved only if it's in range" with scenarios {
  with_server(() => {
    ann = sign_up("ann")
    for body in [`{}`, `{"daily_limit":0}`, `{"daily_limit":10001}`] {
      expect ann.put("/preferences", body).status() == 400
    }

    expect ann.get("/preferences").int_at("daily_limit") == 20
    expect ann.put("/preferences", `{"daily_limit":10000}`).status() == 204
    expect ann.get("/preferences").int_at("daily_limit") == 10_000
  })
}
