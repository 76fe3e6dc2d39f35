// The advice at the edges of the period, and when the clock is set back.
import json
import server/scenarios { Reply, day, move_clock, start, wait }
import ./advice_helpers {
  delivery_by, gains, redundant_follows, set_up_office, totals_at, verdict_on,
}
import ./helpers {
  compared, log_in, post_link, repost_story, sign_up, start_following, suggestion_of, with_server,
}

test "a post counts until the end of the 30th day after it" with scenarios {
  with_server(() => {
    _ = set_up_office()  // This leaves the time at 16:00.
    move_clock(day * 30 + 7h + 59m)
    expect redundant_follows(log_in("ann")) == ["echo"]
    move_clock(1m)
    expect redundant_follows(log_in("ann")) == ["echo", "gossip", "slow"]
  })
}

test "a post from before the period, which never reached the reader, makes nobody redundant"
    with scenarios {
  with_server(() => {
    (ann, bo) = (sign_up("ann"), sign_up("bo"))
    _ = sign_up("cy")
    _ = post_link(bo, "essay")
    for name in ["bo", "cy"] { start_following(ann, name) }

    move_clock(day * 40)
    _ = post_link(log_in("cy"), "essay")
    reader = log_in("ann")
    expect reader.get("/timeline").text_at("stories.0.via") == "cy"
    expect redundant_follows(reader) == ["bo"]
    expect compared(reader) == ["essay never"]
  })
}

test "a story that the reader had before the period earns nothing, though its first poster has left"
    with scenarios {
  with_server(() => {
    (ann, bo) = (sign_up("ann"), sign_up("bo"))
    _ = sign_up("cy")
    for name in ["bo", "cy"] { start_following(ann, name) }
    _ = post_link(bo, "essay")
    expect bo.delete("/me").status() == 204

    move_clock(day * 40)
    _ = post_link(log_in("cy"), "essay")
    reader = log_in("ann")
    expect redundant_follows(reader) == ["cy"]
    expect suggestion_of(reader) == "" and compared(reader) == []
  })
}

fn time_of(reply: Reply, field: Str = "at") -> Moment { json.decode<Moment>(reply.json_at(field)) }

test "the first poster keeps the credit when the clock goes back 40 seconds" with scenarios {
  with_server(() => {
    (ann, bo, cy) = (sign_up("Ann"), sign_up("Bo"), sign_up("Cy"))
    for name in ["Bo", "Cy"] { start_following(ann, name) }
    _ = post_link(bo, "a")
    move_clock(-40s)
    expect verdict_on(ann, "Bo") == "lost 1, delayed 0" and redundant_follows(ann) == ["Cy"]

    wait(5s)
    first = post_link(bo, "b")
    wait(20s)
    expect time_of(post_link(cy, "b")) == time_of(first) + 1ms
    for later in [0s, 1h] {
      move_clock(later)
      expect verdict_on(ann, "Bo") == "lost 1, delayed 1" and redundant_follows(ann) == ["Cy"]
    }
  })
}

test "posts and finds that are dated an hour ahead are today's, and stay first" with scenarios {
  with_server(() => {
    (ann, bo, cy, di) = (sign_up("Ann"), sign_up("Bo"), sign_up("Cy"), sign_up("Di"))
    for (reader, name) in [(ann, "Bo"), (ann, "Cy"), (di, "Cy")] { start_following(reader, name) }
    move_clock(2h)
    firsts = [post_link(ann, "f"), post_link(bo, "a")]
    move_clock(-1h)
    start([])

    for first in firsts {
      again = repost_story(cy, first.text_at("story"))
      expect time_of(again) == time_of(first) + 1ms
      expect time_of(di.get("/timeline"), "stories.0.at") == time_of(again)
    }

    expect post_link(cy, "c").text_at("at").starts_with("2027-03-01T10:00:")
    expect verdict_on(ann, "Bo") == "lost 0, delayed 1"
    expect verdict_on(ann, "Cy") == "lost 1, delayed 0"
    expect gains(ann) == "Bo 1000, Cy 1000"

    reply = ann.get("/suggestion")
    expect totals_at(reply, "suggested") == (2, 4, 4, 2, 2_000)
    expect reply.text_at("period.end").starts_with("2027-03-01T10:00:")
    expect compared(ann) == ["c same", "a same", "f same"]
    expect ann.get("/comparison").json_at("stories.2.current") == delivery_by("Ann", firsts[0])
  })
}

test "when the clock goes back past midnight, a post that's now ahead of it counts as today's"
    with scenarios {
  with_server(() => {
    (ann, bo) = (sign_up("Ann"), sign_up("Bo"))
    start_following(ann, "Bo")
    move_clock(14h + 30m)
    expect post_link(bo, "a").text_at("at").starts_with("2027-03-01T23:30:")
    move_clock(1h)
    _ = post_link(bo, "b")
    before = ann.get("/suggestion")
    expect before.int_at("current.posts") == 2 and before.int_at("current.busiest_day") == 1

    move_clock(-1h)
    after = ann.get("/suggestion")
    expect time_of(after, "period.start") == time_of(before, "period.start") - day
    expect after.int_at("current.posts") == 2 and after.int_at("current.busiest_day") == 2
  })
}
