import server/scenarios { day, wait }
import ./helpers { log_in, sign_up, with_server }

test "logging out ends just that session" with scenarios {
  with_server(() => {
    (ended, other) = (sign_up("Ann"), log_in("Ann"))
    expect ended.post("/logout", "").status() == 204
    expect ended.get("/timeline").status() == 401 and ended.post("/logout", "").status() == 401
    expect other.get("/timeline").status() == 200
  })
}

test "an old session needs the password to delete the account" with scenarios {
  with_server(() => {
    ann = sign_up("ann")
    wait(day)
    expect ann.delete("/me").status() == 403
    expect ann.call("DELETE", "/me", `{"password":"ann password"}`).status() == 204
  })
}
