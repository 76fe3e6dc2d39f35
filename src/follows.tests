import server/saved_state
import server/scenarios { stored_rows, wait }
import ./helpers { pin, sign_up, start_following, with_server }
import ./state { Exclusions }

test "a reader follows, pins and unfollows" with scenarios {
  with_server(() => {
    ann = sign_up("ann")
    for name in ["cy", "bo"] {
      _ = sign_up(name)
      start_following(ann, name)
    }

    pin(ann, "CY")
    expect ann.get("/follows").json_at("follows")
      == `[{"account":"bo","pinned":false},{"account":"cy","pinned":true}]`

    expect ann.delete("/follows/cy").status() == 204
    expect ann.delete("/follows/cy").status() == 404
    expect ann.get("/follows").json_at("follows") == `[{"account":"bo","pinned":false}]`
  })
}

test "a reader can't follow themselves or an unknown account" with scenarios {
  with_server(() => {
    ann = sign_up("ann")
    expect ann.put("/follows/ann", `{"pinned":false}`).text_at("error") == "self_follow"
    expect ann.put("/follows/nobody", `{"pinned":false}`).status() == 404
  })
}

test "follows end when either member leaves, and don't pass to whoever takes the name"
    with scenarios {
  with_server(() => {
    (ann, bo) = (sign_up("ann"), sign_up("bo"))
    pin(ann, "bo")
    start_following(bo, "ann")
    expect bo.delete("/me").status() == 204
    _ = sign_up("bo")
    expect ann.get("/follows").int_at("follows.size") == 0
    wait(1m)
    expect stored_rows("follows").is_empty()
  })
}

// Returns the code that the follow is refused with, or "" if it's saved.
fn refusal_to(edit state: State, reader: Str, account: Str, is_pinned: Bool = false) -> Text {
  viewer = access.writer_for(saved_state.fake_tx(reader, Moment.epoch()))
  save_follow(edit state, viewer, account, Follow { is_pinned }) catch e {
    expect e.status == 409
    return "{e.client_code()}"
  }

  ""
}

test "at either limit a new follow is refused, and an old one can still be pinned" {
  var state = State {}
  for i in 0..1_000 { expect refusal_to(edit state, "keen", "{i}") == "" }
  expect refusal_to(edit state, "keen", "more") == "too_many_follows"
  expect refusal_to(edit state, "keen", "0", is_pinned: true) == ""

  for i in 0..10_000 { expect refusal_to(edit state, "{i}", "star") == "" }
  expect refusal_to(edit state, "more", "star") == "too_many_followers"
  expect refusal_to(edit state, "0", "star", is_pinned: true) == ""

  // An exclusion is refused before either limit is.
  for (reader, account) in [("keen", "more"), ("more", "star")] {
    state.exclusions.put(reader, Private(reader, Exclusions { accounts: [account] }))
    expect refusal_to(edit state, reader, account, is_pinned: true) == "excluded"
  }
}
