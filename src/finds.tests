// The advice on stories that first reached the reader by their own post.
import server/scenarios { move_clock }
import ./advice_helpers { delivery_by, redundant_follows, verdict_on }
import ./helpers {
  compared, post_link, repost_story, sign_up, start_following, suggestion_of, with_server,
}

test "an account that only repeats the reader's own links gets no credit" with scenarios {
  with_server(() => {
    (ann, fan) = (sign_up("ann"), sign_up("fan"))
    start_following(ann, "fan")
    own = post_link(ann, "a")
    move_clock(1h)
    expect repost_story(fan, own.text_at("story")).status() == 201

    expect redundant_follows(ann) == ["fan"] and verdict_on(ann, "fan") == "lost 0, delayed 0"
    expect suggestion_of(ann) == ""
    expect ann.get("/suggestion").json_at("current")
      == `{"accounts":1,"posts":1,"busiest_day":1,"stories":0,"coverage":0}`

    expect compared(ann) == ["a same"]
    for side in ["current", "suggested"] {
      expect ann.get("/comparison").json_at("stories.0.{side}") == delivery_by("ann", own)
    }

    _ = post_link(ann, "b")
    expect ann.get("/comparison").int_at("counts.same") == 2
  })
}

test "an account that was earlier than the reader's own find gets credit for being sooner"
    with scenarios {
  with_server(() => {
    (ann, fan, scout) = (sign_up("ann"), sign_up("fan"), sign_up("scout"))
    start_following(ann, "fan")
    first = post_link(scout, "a")
    move_clock(2h)
    own = post_link(ann, "a")
    move_clock(1h)
    _ = post_link(fan, "a")

    advice = ann.get("/suggestion")
    expect suggestion_of(ann) == "scout" and advice.int_at("accounts.0.gain") == 1_000
    expect advice.int_at("current.coverage") == 0

    expect compared(ann) == ["a earlier"]
    expect ann.get("/comparison").json_at("stories.0.current") == delivery_by("ann", own)
    expect ann.get("/comparison").json_at("stories.0.suggested") == delivery_by("scout", first)

    start_following(ann, "scout")
    expect verdict_on(ann, "scout") == "lost 0, delayed 1" and redundant_follows(ann) == ["fan"]
  })
}

test "reposting what an account brought takes nothing from that account" with scenarios {
  with_server(() => {
    (ann, bo) = (sign_up("ann"), sign_up("bo"))
    start_following(ann, "bo")
    first = post_link(bo, "a")
    move_clock(1h)
    expect repost_story(ann, first.text_at("story")).status() == 201

    expect verdict_on(ann, "bo") == "lost 1, delayed 0"
    expect ann.get("/suggestion").int_at("current.coverage") == 1_000
  })
}
