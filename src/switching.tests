import tasks
import server/scenarios { Reply, TestClient, kill, start, stored_rows, wait }
import ./helpers {
  compared, copy_follows, draft_of, follows_of, list_all, list_one, log_in, pages_in, play_anns_day,
  post_link, refusal, sign_up, sign_up_many, switch_to_draft, with_server,
}

test "a reader switches, sees what they're missing, and switches back" with scenarios {
  with_server(() => {
    ann = play_anns_day()
    expect list_all(ann, "Scout").status() == 204
    for _ in 0..2 {
      reply = switch_to_draft(ann.with_header("idempotency-key", "once"))
      expect reply.status() == 200 and reply.body == `{"added":["Scout"],"dropped":["Bo","Cy"]}`
    }

    expect follows_of(ann) == "Pat* Scout"
    for (name, page) in [("Scout", "g"), ("Bo", "h")] { _ = post_link(log_in(name), page) }
    expect pages_in(ann, "/timeline") == ["g", "p", "c", "a"]

    kill()
    start([])
    expect draft_of(ann) == "Bo Cy Pat"
    expect compared(ann, "list=draft")
      == ["h new", "g never", "p same", "c new", "b never", "a later"]

    expect switch_to_draft(ann).body == `{"added":["Bo","Cy"],"dropped":["Scout"]}`
    expect follows_of(ann) == "Bo Cy Pat*" and draft_of(ann) == "Pat Scout"
  })
}

test "switching to a copy of the follows changes none" with scenarios {
  with_server(() => {
    ann = play_anns_day()
    expect copy_follows(ann).status() == 204
    expect switch_to_draft(ann).body == `{"added":[],"dropped":[]}`
    expect follows_of(ann) == "Bo Cy Pat*"
  })
}

test "a switch doesn't follow whoever has taken a listed name" with scenarios {
  with_server(() => {
    ann = play_anns_day()
    expect list_all(ann, "Scout Loud").status() == 204
    expect log_in("Scout").delete("/me").status() == 204
    _ = sign_up("Scout")
    expect switch_to_draft(ann).body == `{"added":["Loud"],"dropped":["Bo","Cy"]}`
    expect follows_of(ann) == "Loud Pat*"
  })
}

test "an account named switch can be listed and taken off" with scenarios {
  with_server(() => {
    (ann, _) = (sign_up("ann"), sign_up("switch"))
    list_one(ann, "switch")
    expect draft_of(ann) == "switch" and follows_of(ann) == ""
    expect ann.delete("/draft/switch").status() == 204 and draft_of(ann) == ""
  })
}

// Each run has a different fault: a crash, a power loss, a full disk or a failed sync.
test "whatever fails, a switch happens whole or not at all, and only once" with scenarios {
  with_server(() => {
    ann = play_anns_day().with_header("idempotency-key", "once")
    expect list_all(log_in("Ann"), "Scout Loud Bo").status() == 204
    before = ("Bo Cy Pat*", "Bo Loud Pat Scout")
    after = ("Bo Loud Pat* Scout", "Bo Cy Pat")
    reply = simulate(() => switch_to_draft(ann))

    found = (follows_of(ann), draft_of(ann))
    expect found == after or (found == before and reply.end is not :status(200))
    expect switch_to_draft(ann).body == `{"added":["Loud","Scout"],"dropped":["Cy"]}`
    expect (follows_of(ann), draft_of(ann)) == after
  })
}

test "two switches at once undo each other, and lose no post of an account on both lists"
    with scenarios {
  with_server(() => {
    (ann, bo) = (play_anns_day(), log_in("Bo"))
    expect list_all(ann, "Scout Bo").status() == 204
    statuses = simulate(only: [], () => tasks.map_index(4, i => {
      if i % 2 == 0 { switch_to_draft(ann).status() } else { post_link(bo, "{i}").status() }
    }))

    expect statuses == [200, 201, 200, 201] and follows_of(ann) == "Bo Cy Pat*"
    expect pages_in(ann, "/timeline").sorted() == ["1", "3", "a", "c", "p"]
  })
}

test "a switch keeps a pin that's made meanwhile, and leaves no follow of a leaver" with scenarios {
  with_server(() => {
    (ann, scout) = (play_anns_day(), log_in("Scout"))
    expect list_all(ann, "Scout").status() == 204
    statuses = simulate(only: [], () => tasks.map_index(3, i => match i {
      0 => switch_to_draft(ann).status()
      1 => ann.put("/follows/Cy", `{"pinned":true}`).status()
      else => scout.delete("/me").status()
    }))

    expect statuses == [200, 204, 204] and follows_of(ann) == "Cy* Pat*"
    wait(1m)
    expect stored_rows("follows").size == 2
  })
}

// This takes about a minute, since it really signs up 10,000 followers.
test "a switch is refused if a new follow has no room, and names the first" with scenarios {
  set_time_limit(20m)
  with_server(() => {
    ann = play_anns_day()
    _ = sign_up("Zed")
    for i, fan in sign_up_many(List.filled_by(10_000, i => "fan{i}")) {
      expect list_all(fan, if i == 0 { "Zed Scout" } else { "Zed Scout Pat" }).status() == 204
      expect switch_to_draft(fan).status() == 200
    }

    expect refusal(log_in("Bo").put("/follows/Pat", `{"pinned":false}`)) == "409 too_many_followers"
    expect list_all(ann, "Zed Loud Scout").status() == 204
    for (full, draft) in [("Scout", "Loud Pat Scout Zed"), ("Zed", "Loud Pat Zed")] {
      reply = switch_to_draft(ann)
      expect refusal(reply) == "409 too_many_followers"
      expect reply.text_at("message") == "{full} has 10,000 followers, and no room for another."
      expect follows_of(ann) == "Bo Cy Pat*" and draft_of(ann) == draft
      expect ann.delete("/draft/{full}").status() == 204
    }

    expect switch_to_draft(ann).status() == 200 and follows_of(ann) == "Loud Pat*"
  })
}

// Returns the longest JSON for a list of ASCII names, in which every character is an escape.
fn escaped(names: [Text]) -> Text {
  texts = names.map(name => "\"{name.bytes.map(byte => "\\u{Int(byte).hex(4)}").join("")}\"")
  "\{\"accounts\":[{texts.join(", ")}]}"
}

test "1,000 of the longest names can be listed, and followed only if the pins fit too"
    with scenarios {
  set_time_limit(120s)
  with_server(() => {
    ann = play_anns_day()
    names = List.filled_by(1_000, i => i.zero_pad(64))
    _ = sign_up_many(names)
    expect refusal(ann.put("/draft", escaped(names + ["Scout"]))) == "409 too_many_follows"
    expect ann.put("/draft", escaped(names + names)).status() == 204
    expect ann.get("/draft").int_at("accounts.size") == 1_001

    list_one(ann, names[0])
    expect refusal(ann.put("/draft/Scout", "")) == "409 too_many_follows"
    expect refusal(switch_to_draft(ann)) == "409 too_many_follows"
    expect follows_of(ann) == "Bo Cy Pat*"

    // An account that has left takes up no room.
    expect log_in(names[1]).delete("/me").status() == 204
    list_one(ann, "Scout")

    expect ann.delete("/draft/{names[0]}").status() == 204
    for _ in 0..2 {
      reply = switch_to_draft(ann.with_header("idempotency-key", "once"))
      expect reply.status() == 200 and reply.int_at("added.size") == 999
    }

    expect follows_of(ann) == "{names[2..].join(" ")} Pat* Scout"
    expect switch_to_draft(ann).status() == 200 and follows_of(ann) == "Bo Cy Pat*"
  })
}
