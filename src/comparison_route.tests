import server/scenarios { move_clock }
import ./advice_helpers { set_up_office }
import ./helpers {
  compared, pages_in, pin, post_link, set_preferences, sign_up, start_following, with_server,
}

test "the comparison shows what would have come earlier or never, and what's new" with scenarios {
  with_server(() => {
    ann = set_up_office()
    all: List<Text> = ["party never", "scoop new", "appeal earlier", "ruling earlier"]
    expect compared(ann, "limit=4") == all and compared(ann, "limit=1") == all
    expect compared(ann, "outcome=never") == ["party never"]
    expect compared(ann, "on_topic=true&limit=2") == all[1..]
    expect ann.get("/comparison?outcome=sometimes").status() == 400

    reply = ann.get("/comparison?outcome=earlier&limit=1")
    expect reply.json_at("counts") == `{"earlier":2,"later":0,"never":1,"new":1,"same":0}`
    expect reply.text_at("stories.0.suggested.via") == "scout"
    expect reply.text_at("stories.0.current.via") == "slow"
    expect reply.text_at("stories.0.current.at") == ann.get("/timeline").text_at("stories.0.at")
  })
}

test "a tight limit makes stories come later, and a pinned account's come as before"
    with scenarios {
  with_server(() => {
    ann = set_up_office()
    start_following(ann, "scout")
    pin(ann, "gossip")
    expect set_preferences(ann, ["law"], daily_limit: 3).status() == 204
    expect compared(ann) == ["party same", "scoop never", "appeal later", "ruling later"]
  })
}

test "the comparison goes by when a story was first posted, and the timeline by when it arrived"
    with scenarios {
  with_server(() => {
    (ann, bo, cy) = (sign_up("Ann"), sign_up("Bo"), sign_up("Cy"))
    start_following(ann, "Bo")
    for (poster, page) in [(cy, "a"), (bo, "b"), (bo, "a")] {
      _ = post_link(poster, page)
      move_clock(1h)
    }

    expect pages_in(ann, "/timeline") == ["a", "b"] and compared(ann) == ["b same", "a earlier"]
    expect ann.get("/comparison").json_at("suggested") == `["Cy","Bo"]`
  })
}
