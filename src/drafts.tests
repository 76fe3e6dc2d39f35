import json
import tasks
import server/scenarios { checkpoint, power_loss, start, stored_rows, wait }
import ./helpers {
  copy_suggestion, draft_of, list_all, list_one, log_in, pin, play_anns_day, refusal,
  set_preferences, sign_up, start_following, with_server,
}

test "a draft starts as the pins, and accounts are listed and taken off one by one" with scenarios {
  with_server(() => {
    ann = play_anns_day()
    expect ann.get("/draft").json_at("accounts")
      == `[{"account":"Pat","pinned":true,"followed":true}]`

    for name in ["scout", "Bo", "SCOUT"] { list_one(ann, name) }
    power_loss()
    start([])
    draft = ann.get("/draft")
    expect draft_of(ann) == "Bo Pat Scout" and draft.int_at("daily_limit") == 3
    expect draft.json_at("accounts.0") == `{"account":"Bo","pinned":false,"followed":true}`
    expect draft.json_at("accounts.2") == `{"account":"Scout","pinned":false,"followed":false}`
    expect draft_of(log_in("Bo")) == ""

    expect ann.delete("/draft/bo").status() == 204
    expect refusal(ann.delete("/draft/bo")) == "404 not_found"
    expect draft_of(ann) == "Pat Scout"
  })
}

test "a pin can't be taken off, and unpinning takes it off unless it's listed" with scenarios {
  is_listed = each(false, true)
  with_server(() => {
    ann = play_anns_day()
    list_one(ann, "Scout")
    pin(ann, "Cy")
    if is_listed { list_one(ann, "Cy") }
    expect refusal(ann.delete("/draft/Cy")) == "409 pinned" and draft_of(ann) == "Cy Pat Scout"

    start_following(ann, "Cy")
    expect draft_of(ann) == if is_listed { "Cy Pat Scout" } else { "Pat Scout" }
    expect ann.delete("/draft/Cy").status() == if is_listed { 204 } else { 404 }
  })
}

test "an unknown name is sent back but not logged, and the reader's own is refused" with scenarios {
  with_server(() => {
    (ann, since) = (sign_up("ann"), checkpoint())
    for reply in [ann.put("/draft/No%22body", ""), ann.delete("/draft/No%22body")] {
      expect refusal(reply) == "404 not_found"
      expect reply.text_at("message") == `No account is named No"body.`
    }

    expect since.places_reached("body") == []
    expect refusal(ann.put("/draft/ANN", "")) == "409 self_follow"
    expect refusal(ann.delete("/draft/ann")) == "404 not_found"
    expect stored_rows("drafts").is_empty()
  })
}

test "a draft ends when its reader leaves, and doesn't pass to whoever takes a name"
    with scenarios {
  with_server(() => {
    ann = play_anns_day()
    for name in ["Scout", "Loud"] { list_one(ann, name) }
    expect log_in("Scout").delete("/me").status() == 204
    _ = sign_up("Scout")
    expect draft_of(ann) == "Loud Pat" and ann.delete("/draft/Scout").status() == 404

    expect ann.delete("/me").status() == 204
    expect draft_of(sign_up("Ann")) == ""
    wait(1m)
    expect stored_rows("drafts").is_empty()
  })
}

test "edits of one draft at the same time are all kept" with scenarios {
  with_server(() => {
    ann = sign_up("ann")
    for name in ["bo", "cy", "di"] { _ = sign_up(name) }
    list_one(ann, "di")
    statuses = simulate(only: [], () => tasks.map_index(3, i => match i {
      0 => ann.put("/draft/bo", "").status()
      1 => ann.put("/draft/cy", "").status()
      else => ann.delete("/draft/di").status()
    }))

    expect statuses == [204, 204, 204] and draft_of(ann) == "bo cy"
  })
}

test "a list of names replaces what's listed, and a refusal changes nothing" with scenarios {
  with_server(() => {
    ann = play_anns_day()
    expect list_all(ann, "Loud bo LOUD Loud").status() == 204 and draft_of(ann) == "Bo Loud Pat"
    expect list_all(ann, "Scout").status() == 204

    for names in ["Bo Nobody", "Ann Nobody Else"] {
      reply = list_all(ann, names)
      expect refusal(reply) == "404 not_found" and reply.text_at("message").contains("Nobody")
    }

    expect refusal(list_all(ann, "Bo Ann")) == "409 self_follow"
    for body in [
      `{}`,
      `{"accounts":[],"from":"current"}`,
      `{"accounts":null}`,
      `{"accounts":"Bo"}`,
      `{"from":"draft"}`,
      `{"from":""}`,
    ] {
      expect ann.put("/draft", body).status() == 400
    }

    expect draft_of(ann) == "Pat Scout"
    expect list_all(ann, "").status() == 204 and draft_of(ann) == "Pat"
  })
}

test "a null `accounts` or `from` counts as left out" with scenarios {
  with_server(() => {
    (ann, _) = (sign_up("Ann"), sign_up("Bo"))
    expect ann.put("/draft", `{"accounts":null,"from":"current"}`).status() == 204
    expect ann.put("/draft", `{"accounts":["Bo"],"from":null}`).status() == 204
    expect draft_of(ann) == "Bo"
  })
}

test "a copy of a list has its pins, and stays as it was when the list changes" with scenarios {
  (source, copied) = each(("current", "Bo Cy Pat"), ("suggestion", "Pat Scout"))
  with_server(() => {
    ann = play_anns_day()
    list_one(ann, "Loud")
    expect ann.put("/draft", json.object().put("from", source).finish()).status() == 204
    expect draft_of(ann) == copied

    for name in ["Bo", "Pat"] { expect ann.delete("/follows/{name}").status() == 204 }
    expect set_preferences(ann, [], daily_limit: 20).status() == 204
    expect draft_of(ann) == copied
  })
}

test "members who leave as a suggestion is copied leave nothing behind" with scenarios {
  leaver = each("Ann", "Scout")
  with_server(() => {
    (ann, other) = (play_anns_day(), log_in(leaver))
    statuses = simulate(only: [], () => tasks.map_index(2, i => {
      if i == 0 { return copy_suggestion(ann).status() }
      status = other.delete("/me").status()
      _ = sign_up(leaver)
      status
    }))

    wait(1m)
    if leaver == "Ann" {
      expect statuses[1] == 204 and stored_rows("drafts").is_empty()
    } else {
      expect statuses == [204, 204] and draft_of(ann) is "Pat" | "Bo Pat"
    }
  })
}
