// Tests of the server as a whole. They find each route by themselves.
import server/access_test { Customer }
import server/request_search
import server/scenarios { anonymous }
import server/two_worlds
import ./helpers {
  copy_suggestion, exclude, list_all, log_in, pin, post_link, repost_story, set_preferences,
  sign_up, start_following, switch_to_draft, with_server,
}

fn set_up_customer(name: Str) -> Customer {
  (owner, spare) = (sign_up(name), log_in(name))
  friend = sign_up("{name}-friend")
  pin(owner, "{name}-friend")
  _ = sign_up("{name}-scout")
  expect owner.put("/draft/{name}-scout", "").status() == 204
  expect owner.delete("/draft/{name}-scout").status() == 204
  expect copy_suggestion(owner).status() == 204
  expect list_all(owner, "{name}-scout").status() == 204
  expect switch_to_draft(owner).status() == 200
  _ = sign_up("{name}-bore")
  exclude(owner, "{name}-bore {name}-scout")
  expect owner.delete("/exclusions/{name}-bore").status() == 204
  story = post_link(friend, "news", ["law"]).text_at("story")
  expect repost_story(owner, story).status() == 201
  expect post_link(owner, name).status() == 201
  expect owner.get("/accounts/{name}/posts").status() == 200
  Customer { people: [owner], leavers: [(spare, spare.new_request("POST", "/logout", ""))] }
}

test "each route keeps members apart" with scenarios {
  set_time_limit(5m)
  access_test.run(with_server, set_up_customer, [
    // Stories and posts are for every member, and anyone may add a post under another's story.
    // State.rules keeps them from changing each other's posts.
    :shared_reply("POST /posts"),
    :shared_table("posts"),
    :shared("/stories/*"),
    :shared("/accounts/*"),

    // A timeline shows other members' stories, and their posts add to it. State.rules says when,
    // and the test of two worlds, below, keeps it private.
    :shared_table("arrivals"),
    :shared_reply("GET /timeline"),

    // Advice is worked out from everyone's posts, and a draft may be a copy of it.
    :shared_reply("GET /draft"),
    :shared_reply("GET /suggestion"),
    :shared_reply("GET /comparison"),

    // Anyone may follow, list or exclude any account.
    :shared("PUT /draft"),
    :shared_input("PUT /draft/:name", "name"),
    :shared_input("DELETE /draft/:name", "name"),
    :shared_input("PUT /exclusions/:name", "name"),
    :shared_input("DELETE /exclusions/:name", "name"),
    :shared_input("PUT /follows/:name", "name"),
    :shared_input("DELETE /follows/:name", "name"),
  ])
}

// This fails if a generated request breaks a rule in state_rules.stet, causes a panic or gets
// a 500.
test "no sequence of requests breaks a rule" (seed: request_search.Seed) with scenarios {
  request_search.run(with_server, seed, set_up_customer)
}

// This runs in two worlds, and Ann acts in only one. Then Bo and a guest try every route, and the
// test fails if they're sent anything different.
test "nobody else can tell what Ann wants to read, or what has reached her" with scenarios {
  set_time_limit(5m)
  two_worlds.run(with_server, worlds => {
    (ann, bo) = (sign_up("ann"), sign_up("bo"))
    _ = worlds.secretly(owner: ann, outsiders: [bo, anonymous()], () => {
      pin(ann, "bo")
      set_preferences(ann, ["law"], daily_limit: 3)
    })

    expect post_link(bo, "news", ["law"]).status() == 201
  })
}

// These worlds differ by less: in the end, only by one pin or by one story in Ann's timeline.
test "nobody else can tell whom Ann pinned, or what came from an account that she's dropped"
    with scenarios {
  set_time_limit(5m)
  secret = each("pin", "arrival")
  two_worlds.run(with_server, worlds => {
    (ann, bo, cy) = (sign_up("ann"), sign_up("bo"), sign_up("cy"))
    for name in ["ann", "cy"] { start_following(bo, name) }
    expect post_link(ann, "early", ["tax"]).status() == 201
    start_following(ann, "cy")

    _ = worlds.secretly(owner: ann, outsiders: [bo, cy], () => match secret {
      "pin" => ann.put("/follows/cy", `{"pinned":true}`)
      else => ann.delete("/follows/cy")
    })

    expect post_link(cy, "news", ["law"]).status() == 201
    if secret == "arrival" {
      pin(ann, "cy")  // so that both worlds have a follow to remove, and their clocks stay together
      expect ann.delete("/follows/cy").status() == 204
    }

    worlds.also_get(["/timeline?limit=1", "/comparison?limit=1", "/accounts/ann/posts?limit=1"])
  })
}

test "nobody else can tell whom Ann has listed or excluded, even by their own advice"
    with scenarios {
  set_time_limit(5m)
  path = each("/draft/cy", "/exclusions/cy")
  two_worlds.run(with_server, worlds => {
    (ann, bo, cy) = (sign_up("ann"), sign_up("bo"), sign_up("cy"))
    start_following(bo, "ann")
    expect post_link(cy, "early").status() == 201
    _ = worlds.secretly(owner: ann, outsiders: [bo, cy, anonymous()], () => ann.put(path, ""))
    expect post_link(cy, "news").status() == 201
    worlds.also_get(["/comparison?list=draft", "/redundancy?list=draft"])
  })
}
