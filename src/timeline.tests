import tasks
import server/scenarios { Reply, TestClient, power_loss, start, stored_rows, wait }
import ./helpers { post_link, repost_story, sign_up, start_following, with_server }

test "a story reaches a reader once, when the first account that they follow carries it"
    with scenarios {
  with_server(() => {
    (ann, bo, cy, stranger) = (sign_up("ann"), sign_up("bo"), sign_up("cy"), sign_up("di"))
    for name in ["bo", "cy"] { start_following(ann, name) }
    story = post_link(stranger, "a").text_at("story")
    expect ann.get("/timeline").int_at("stories.size") == 0

    wait(1m)
    first = repost_story(cy, story)
    wait(1m)
    for person in [bo, ann] { expect post_link(person, "a").status() == 201 }

    power_loss()
    start([])
    timeline = ann.get("/timeline")
    expect timeline.int_at("stories.size") == 1 and timeline.text_at("stories.0.via") == "cy"
    expect timeline.text_at("stories.0.at") == first.text_at("at")
    expect bo.get("/timeline").text_at("stories.0.via") == "bo"
  })
}

test "only what's posted during a follow arrives, and it stays afterward" with scenarios {
  with_server(() => {
    (ann, bo) = (sign_up("ann"), sign_up("bo"))
    _ = post_link(bo, "before")
    start_following(ann, "bo")
    _ = post_link(bo, "first")
    wait(1s)
    _ = post_link(bo, "second")
    expect ann.delete("/follows/bo").status() == 204
    _ = post_link(bo, "after")
    expect bo.delete("/me").status() == 204
    wait(1m)

    page = ann.get("/timeline?limit=1")
    expect page.text_at("stories.0.link") == "https://example.com/second"
    expect page.json_at("stories.0.via") == "null"
    rest = ann.get("/timeline?from={page.text_at("next")}")
    expect rest.int_at("stories.size") == 1
    expect rest.text_at("stories.0.link") == "https://example.com/first"
  })
}

test "when two follows post a story at the same time, it arrives at the earlier time"
    with scenarios {
  with_server(() => {
    (ann, posters) = (sign_up("ann"), [sign_up("bo"), sign_up("cy")])
    for name in ["bo", "cy"] { start_following(ann, name) }
    replies = simulate(only: [], () => tasks.map_index(2, i => post_link(posters[i], "a")))
    timeline = ann.get("/timeline")
    expect timeline.int_at("stories.size") == 1
    expect replies.map(reply => reply.text_at("at")).min() == timeline.text_at("stories.0.at")
  })
}

fn post_with_key(person: TestClient, i: Int) -> Reply {
  post_link(person.with_header("idempotency-key", "key-{i}"), "{i}")
}

// Each run has a different fault: a crash, a power loss, a full disk or a failed sync.
test "whatever fails, a post is saved together with its arrivals, and only once" with scenarios {
  with_server(() => {
    (ann, bo) = (sign_up("ann"), sign_up("bo"))
    start_following(ann, "bo")
    replies = simulate(() => tasks.map_index(3, i => post_with_key(bo, i)))

    timeline = ann.get("/timeline")
    expect timeline.int_at("stories.size") == bo.get("/accounts/bo/posts").int_at("posts.size")
    for reply in replies {
      if reply.end is :status(201) { expect timeline.contains(reply.text_at("story")) }
    }

    expect tasks.map_index(3, i => post_with_key(bo, i)).all(reply => reply.status() == 201)
    expect ann.get("/timeline").int_at("stories.size") == 3
  })
}

test "a post reaches every follower, and nobody else" with scenarios {
  with_server(() => {
    (star, stranger) = (sign_up("star"), sign_up("stranger"))
    fans = ["ann", "bo", "cy"].map(name => sign_up(name))
    for fan in fans { start_following(fan, "star") }
    start_following(star, "stranger")
    story = post_link(star, "a").text_at("story")
    for fan in fans {
      expect fan.get("/timeline").text_at("stories.0.story") == story
    }

    expect stranger.get("/timeline").int_at("stories.size") == 0
  })
}

test "a member who leaves amid posts and follows is cleared away, and others lose nothing"
    with scenarios {
  with_server(() => {
    (ann, bo, cy) = (sign_up("ann"), sign_up("bo"), sign_up("cy"))
    for reader in [ann, bo] { start_following(reader, "cy") }
    start_following(ann, "bo")
    statuses = simulate(only: [], () => tasks.map_index(5, i => match i {
      0 => bo.delete("/me").status()
      1 => post_link(bo, "last").status()
      2 => post_link(cy, "news").status()
      3 => cy.put("/follows/bo", `{"pinned":true}`).status()
      else => ann.get("/suggestion").status()
    }))

    expect statuses[0] == 204 and statuses[2] == 201 and statuses[4] == 200
    expect statuses[1] is 201 | 401 and statuses[3] is 204 | 404

    wait(1m)
    expect stored_rows("posts").size == 1 and stored_rows("follows").size == 1
    timeline = ann.get("/timeline")
    expect timeline.contains("/news") and timeline.contains("/last") == (statuses[1] == 201)
    expect stored_rows("arrivals").size
      == timeline.int_at("stories.size") + cy.get("/timeline").int_at("stories.size")
  })
}
