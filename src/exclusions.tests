import tasks
import server/scenarios {
  anonymous, checkpoint, kill, power_loss, set_disk_fault, start, stored_rows, wait,
}
import ./helpers {
  exclude, exclusions_of, follows_of, log_in, pin, play_anns_day, post_link, refusal, sign_up,
  sign_up_many, start_following, suggestion_of, with_old_data, with_server,
}

test "exclusions are listed by name, outlast a restart and can be undone" with scenarios {
  with_server(() => {
    ann = play_anns_day()
    expect ann.get("/exclusions").body == `{"accounts":[]}`

    _ = sign_up("al")
    exclude(ann, "SCOUT")
    expect ann.get("/exclusions").body == `{"accounts":["Scout"]}`

    exclude(ann, "al Scout Bo")
    power_loss()
    start([])
    expect exclusions_of(ann) == "Bo Scout al" and exclusions_of(log_in("Bo")) == ""

    expect ann.delete("/exclusions/scout").status() == 204
    expect refusal(ann.delete("/exclusions/scout")) == "404 not_found"
    expect refusal(log_in("Cy").delete("/exclusions/Bo")) == "404 not_found"
    expect exclusions_of(ann) == "Bo al"
  })
}

test "an unknown name, the reader's own and a stranger are refused" with scenarios {
  with_server(() => {
    ann = play_anns_day()
    expect refusal(ann.put("/exclusions/Nobody", "")) == "404 not_found"
    expect refusal(ann.put("/exclusions/Ann", "")) == "409 self_exclusion"
    for name in ["Loud", "Ann", "Nobody"] {
      expect refusal(ann.delete("/exclusions/{name}")) == "404 not_found"
    }

    expect anonymous().get("/exclusions").status() == 401
    expect anonymous().put("/exclusions/Scout", "").status() == 401
    expect anonymous().delete("/exclusions/Scout").status() == 401
    expect stored_rows("exclusions").is_empty()
  })
}

test "the name of an excluded account isn't logged" with scenarios {
  with_server(() => {
    (ann, _) = (sign_up("ann"), sign_up("bothersome"))
    since = checkpoint()
    exclude(ann, "bothersome")
    for status in [204, 404] {
      expect ann.delete("/exclusions/bothersome").status() == status
    }

    expect since.places_reached("bothersome") == []
  })
}

test "exclusions end when their reader leaves, and don't pass to whoever takes a name"
    with scenarios {
  with_server(() => {
    ann = play_anns_day()
    exclude(ann, "Scout Loud")
    expect log_in("Scout").delete("/me").status() == 204
    _ = sign_up("Scout")
    expect exclusions_of(ann) == "Loud" and ann.delete("/exclusions/Scout").status() == 404

    expect ann.delete("/me").status() == 204
    expect exclusions_of(sign_up("Ann")) == ""
    wait(1m)
    expect stored_rows("exclusions").is_empty()
  })
}

test "edits of one reader's exclusions at the same time are all kept" with scenarios {
  with_server(() => {
    ann = sign_up("ann")
    for name in ["bo", "cy", "di"] { _ = sign_up(name) }
    exclude(ann, "di")
    statuses = simulate(only: [], () => tasks.map_index(3, i => match i {
      0 => ann.put("/exclusions/bo", "").status()
      1 => ann.put("/exclusions/cy", "").status()
      else => ann.delete("/exclusions/di").status()
    }))

    expect statuses == [204, 204, 204] and exclusions_of(ann) == "bo cy"
  })
}

test "1,000 accounts can be excluded, and one that has left takes up no room" with scenarios {
  set_time_limit(120s)
  with_server(() => {
    ann = play_anns_day()
    names = List.filled_by(1_000, i => i.zero_pad(64))
    _ = sign_up_many(names)
    exclude(ann, names.join(" "))

    exclude(ann, names[0])
    expect refusal(ann.put("/exclusions/Scout", "")) == "409 too_many_exclusions"
    expect refusal(ann.put("/exclusions/Ann", "")) == "409 self_exclusion"
    expect refusal(ann.put("/exclusions/Pat", "")) == "409 pinned"
    expect exclusions_of(ann) == names.join(" ")

    expect log_in(names[0]).delete("/me").status() == 204
    exclude(ann, "Scout")
    expect refusal(ann.put("/exclusions/Loud", "")) == "409 too_many_exclusions"
    expect exclusions_of(ann) == "{names[1..].join(" ")} Scout"
  })
}

test "a pin can't be excluded, and an excluded account can be followed but not pinned"
    with scenarios {
  with_server(() => {
    ann = sign_up("Ann")
    for name in ["Bo", "Cy", "Pat"] { expect post_link(sign_up(name), name).status() == 201 }
    start_following(ann, "Bo")
    pin(ann, "Pat")
    expect refusal(ann.put("/exclusions/Pat", "")) == "409 pinned" and exclusions_of(ann) == ""

    exclude(ann, "Bo Cy")
    for name in ["Bo", "Cy"] {
      expect refusal(ann.put("/follows/{name}", `{"pinned":true}`)) == "409 excluded"
    }

    expect follows_of(ann) == "Bo Pat*"
    start_following(ann, "Cy")
    expect suggestion_of(ann) == "Pat"

    start_following(ann, "Pat")
    exclude(ann, "Pat")
    expect suggestion_of(ann) == ""

    expect ann.delete("/exclusions/Bo").status() == 204
    pin(ann, "Bo")
  })
}

test "of a pin and an exclusion at the same time, just one is accepted and saved" with scenarios {
  with_server(() => {
    (ann, _) = (sign_up("Ann"), sign_up("Bo"))
    statuses = simulate(only: [], () => tasks.map_index(2, i => match i {
      0 => ann.put("/follows/Bo", `{"pinned":true}`).status()
      else => ann.put("/exclusions/Bo", "").status()
    }))

    expect statuses.sorted() == [204, 409]
    expect (follows_of(ann), exclusions_of(ann))
      == if statuses[0] == 204 { ("Bo*", "") } else { ("", "Bo") }
  })
}

// A release that allowed both saved this. Ann and Bo had each excluded Cy and Pat, who have a post
// each. Ann had pinned Pat, and Bo had pinned Cy and followed Pat.
const old_data = embed "../test/pinned_and_excluded/"

test "where stored data has both, the pin stays and the exclusion goes for good" with scenarios {
  is_unfollowed = each(false, true)
  with_old_data(old_data, () => {
    (ann, bo) = (log_in("Ann"), log_in("Bo"))
    expect follows_of(ann) == "Pat*" and suggestion_of(ann) == "Pat" and exclusions_of(ann) == "Cy"
    expect follows_of(bo) == "Cy* Pat" and exclusions_of(bo) == "Pat"

    start_following(ann, "Pat")
    if is_unfollowed { expect ann.delete("/follows/Pat").status() == 204 }
    expect exclusions_of(ann) == "Cy"
    power_loss()
    start([])
    expect exclusions_of(ann) == "Cy" and suggestion_of(ann) == "Pat"
  })
}

test "whatever fails during that upgrade, the next start finishes it" with scenarios {
  with_old_data(old_data, autostart: false, () => {
    simulate(() => start([]))
    start([])
    expect exclusions_of(log_in("Ann")) == "Cy" and exclusions_of(log_in("Bo")) == "Pat"
  })
}

test "the server starts with a leaver's exclusions still stored" with scenarios {
  with_server(() => {
    (ann, _) = (sign_up("Ann"), sign_up("Bo"))
    exclude(ann, "Bo")
    set_disk_fault(:slow(2s))
    expect ann.delete("/me").status() == 204
    power_loss()
    set_disk_fault(:ok)
    expect stored_rows("exclusions").size == 1

    start([])
    wait(1m)
    expect stored_rows("exclusions").is_empty()
  })
}

test "the server starts on a full disk, and its exclusions can be read" with scenarios {
  with_server(() => {
    (ann, _) = (sign_up("Ann"), sign_up("Bo"))
    exclude(ann, "Bo")
    kill()
    set_disk_fault(:full, optional: true)
    start([])
    expect exclusions_of(ann) == "Bo"
  })
}
