import server/scenarios { stored_rows, wait }
import ./helpers { pin, sign_up, start_following, with_server }

test "a reader follows, pins and unfollows" with scenarios {
  with_server(() => {
    ann = sign_up("ann")
    for name in ["cy", "bo"] {
      _ = sign_up(name)
      start_following(ann, name)
    }

    pin(ann, "CY")
    expect ann.get("/follows").json_at("follows")
      == `[{"account":"bo","pinned":false},{"account":"cy","pinned":true}]`

    expect ann.delete("/follows/cy").status() == 204
    expect ann.delete("/follows/cy").status() == 404
    expect ann.get("/follows").json_at("follows") == `[{"account":"bo","pinned":false}]`
  })
}

test "a reader can't follow themselves or an unknown account" with scenarios {
  with_server(() => {
    ann = sign_up("ann")
    expect ann.put("/follows/ann", `{"pinned":false}`).text_at("error") == "self_follow"
    expect ann.put("/follows/nobody", `{"pinned":false}`).status() == 404
  })
}

test "follows end when either member leaves, and don't pass to whoever takes the name"
    with scenarios {
  with_server(() => {
    (ann, bo) = (sign_up("ann"), sign_up("bo"))
    pin(ann, "bo")
    start_following(bo, "ann")
    expect bo.delete("/me").status() == 204
    _ = sign_up("bo")
    expect ann.get("/follows").int_at("follows.size") == 0
    wait(1m)
    expect stored_rows("follows").is_empty()
  })
}

test "at either limit a new follow is refused, and an old one can still be pinned" {
  var state = State {}
  (plain, pinned) = (Follow { is_pinned: false }, Follow { is_pinned: true })
  for i in 0..1_000 { save_follow(edit state, "keen", "{i}", plain) }
  expect save_follow(edit state, "keen", "more", plain) fails error.Error { status: 409, .. }
  save_follow(edit state, "keen", "0", pinned)

  for i in 0..10_000 { save_follow(edit state, "{i}", "star", plain) }
  expect save_follow(edit state, "more", "star", plain) fails error.Error { status: 409, .. }
  save_follow(edit state, "0", "star", pinned)
}
