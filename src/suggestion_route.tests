import server/scenarios { move_clock }
import ./advice_helpers { gains, redundant_follows, set_up_office, verdict_on }
import ./helpers {
  copy_suggestion, log_in, pin, post_link, set_preferences, sign_up, suggestion_of, switch_to_draft,
  with_server,
}

test "one account that's early on the reader's topics replaces three follows" with scenarios {
  with_server(() => {
    reply = set_up_office().get("/suggestion")
    expect reply.json_at("accounts")
      == `[{"account":"scout","pinned":false,"followed":false,"posts":3,"gain":3000}]`
    expect reply.json_at("suggested")
      == `{"accounts":1,"posts":3,"busiest_day":3,"stories":3,"coverage":3000}`

    // Slow is a few milliseconds over six hours late with two stories.
    expect reply.json_at("current")
      == `{"accounts":3,"posts":4,"busiest_day":4,"stories":2,"coverage":998}`
  })
}

test "pins come first and use up the limit, and the reply says if they pass it" with scenarios {
  with_server(() => {
    ann = set_up_office()
    expect set_preferences(ann, ["law"], daily_limit: 3).status() == 204
    pin(ann, "gossip")
    expect suggestion_of(ann) == "gossip slow"
    expect ann.get("/suggestion").json_at("over_limit") == "false"

    pin(ann, "scout")
    expect suggestion_of(ann) == "gossip scout"
    expect ann.get("/suggestion").json_at("over_limit") == "true"
  })
}

test "with no topics every story counts, and a reader isn't told to follow themselves"
    with scenarios {
  with_server(() => {
    _ = set_up_office()
    expect suggestion_of(log_in("scout")) == "gossip"  // Slow only repeats Scout's finds.
  })
}

test "a suggestion keeps an account that a later pick made redundant" with scenarios {
  with_server(() => {
    (ann, bo, cy) = (sign_up("Ann"), sign_up("Bo"), sign_up("Cy"))
    for (poster, page) in [(ann, "f"), (cy, "a")] { _ = post_link(poster, page) }
    move_clock(1h)
    for (poster, page) in [(bo, "a"), (cy, "b"), (cy, "f")] { _ = post_link(poster, page) }
    expect gains(ann) == "Bo 857, Cy 1143"

    expect copy_suggestion(ann).status() == 204 and switch_to_draft(ann).status() == 200
    expect redundant_follows(ann) == ["Bo"] and verdict_on(ann, "Cy") == "lost 1, delayed 1"
    expect suggestion_of(ann) == "Bo Cy"
  })
}
