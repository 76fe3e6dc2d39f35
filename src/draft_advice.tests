import server/scenarios { TestClient, move_clock }
import ./advice_helpers {
  could_add, delivery_by, redundant_follows, totals_at, verdict_on, verdicts_in,
}
import ./helpers {
  compared, copy_suggestion, draft_of, list_all, list_one, log_in, names_at, play_anns_day,
  post_link, repost_story, sign_up, start_following, suggestion_of, with_server,
}

test "a draft shows what dropping several follows together would cost" with scenarios {
  with_server(() => {
    ann = play_anns_day()
    reply = ann.get("/draft")
    expect reply.json_at("period.start") == ann.get("/suggestion").json_at("period.start")
    expect totals_at(reply, "current") == (3, 5, 5, 3, 2_666)
    expect totals_at(reply, "draft") == (1, 1, 1, 1, 1_000) and reply.int_at("days_over") == 0
    expect could_add(reply) == "Loud 3000 3 1, Scout 2000 2 0, Bo 1666 2 0, Cy 973 2 0"

    expect verdict_on(ann, "Bo") == "lost 0, delayed 2" and redundant_follows(ann) == ["Cy"]
    expect compared(ann, "list=draft&limit=1") == ["p same", "c never", "a never"]
    expect compared(ann, "list=draft&outcome=same") == ["p same"]
    for route in ["/comparison", "/redundancy"] {
      for list in ["mine", "current", "suggestion", "DRAFT", ""] {
        expect ann.get("{route}?list={list}").status() == 400
      }
    }
  })
}

// Returns all that a reader's draft mustn't change.
fn without_draft(reader: TestClient) -> List<Text> {
  [
    ("/follows", "follows"),
    ("/timeline", "stories"),
    ("/suggestion", "accounts"),
    ("/redundancy", "follows"),
    ("/comparison", "stories"),
  ].map(((route, field)) => reader.get(route).json_at(field))
}

test "a draft may go over the limit, and changes no follows or other advice" with scenarios {
  with_server(() => {
    ann = play_anns_day()
    before = without_draft(ann)
    expect copy_suggestion(ann).status() == 204
    copied = ann.get("/draft")
    expect totals_at(copied, "draft") == (2, 3, 3, 3, 3_000) and copied.int_at("days_over") == 0
    expect could_add(copied) == "Loud 3000 3 1, Bo 1000 2 1, Cy 545 2 1"

    list_one(ann, "Bo")
    with_bo = ann.get("/draft")
    expect totals_at(with_bo, "draft") == (3, 5, 5, 4, 4_000) and with_bo.int_at("days_over") == 1
    expect could_add(with_bo) == "Loud 3000 3 1"
    expect compared(ann, "list=draft") == ["p same", "c same", "b new", "a earlier"]
    expect ann.get("/comparison?list=draft").json_at("suggested") == `["Bo","Pat","Scout"]`

    expect without_draft(ann) == before and suggestion_of(ann) == "Pat Scout"
    expect draft_of(log_in("Bo")) == ""
  })
}

test "a draft's accounts are judged as follows are, and get nothing for a find" with scenarios {
  with_server(() => {
    (ann, fan) = (play_anns_day(), sign_up("Fan"))
    own = post_link(ann, "z")
    move_clock(1h)
    expect repost_story(fan, own.text_at("story")).status() == 201

    expect names_at(ann.get("/draft"), "could_add") == "Loud Scout Bo Cy"
    expect list_all(ann, "Scout Fan Bo Scout").status() == 204
    expect draft_of(ann) == "Bo Fan Pat Scout"
    expect totals_at(ann.get("/draft"), "draft") == (4, 6, 6, 4, 4_000)

    verdicts = verdicts_in(ann.get("/redundancy?list=draft"))
    expect verdicts.map(it => "{it.account} {it.redundant} {it.lost} {it.delayed}")
      == ["Bo false 1 0", "Fan true 0 0", "Pat false 1 0", "Scout false 1 1"]
    expect verdicts.map(it => it.pinned) == [false, false, true, false]

    expect compared(ann, "list=draft")[0] == "z same"
    expect ann.get("/comparison?list=draft").json_at("stories.0.suggested")
      == delivery_by("Ann", own)
  })
}

test "just ten accounts are offered, though more tie with the tenth" with scenarios {
  with_server(() => {
    ann = sign_up("ann")
    for i in reverse 0..12 { _ = post_link(sign_up("m{i.zero_pad(2)}"), "{i}") }
    start_following(ann, "m11")
    expect names_at(ann.get("/draft"), "could_add") == "m11 m00 m01 m02 m03 m04 m05 m06 m07 m08"
  })
}
