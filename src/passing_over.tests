// The advice passes over accounts that the reader has excluded, and those with no room for them.
import random
import server/members
import server/private_rows { Private }
import server/saved_state
import server/scenarios { kill, move_clock, start }
import ./access
import ./accounts
import ./advice_helpers { could_add, gains, redundant_follows, totals_at, verdict_on }
import ./draft_advice
import ./helpers {
  compared, copy_suggestion, draft_of, exclude, exclusions_of, list_one, log_in, names_at,
  play_anns_day, post_link, refusal, set_preferences, sign_up, sign_up_many, start_following,
  suggestion_of, switch_to_draft, with_server,
}
import ./month { Month }
import ./period
import ./state { database, Exclusions, Follow, Post, State }
import ./suggestion { Addition }
import ./suggestion_route { SuggestedAccount, suggestion_for }

test "the next best takes an excluded account's place, for that reader alone" with scenarios {
  with_server(() => {
    ann = play_anns_day()
    expect exclusions_of(ann) == "" and suggestion_of(ann) == "Pat Scout"
    exclude(ann, "Scout Scout")

    for is_restarted in [false, true] {
      if is_restarted {
        kill()
        start([])
      }

      expect exclusions_of(ann) == "Scout" and gains(ann) == "Pat 1000, Bo 1666"
      expect totals_at(ann.get("/suggestion"), "suggested") == (2, 3, 3, 3, 2_666)
      expect totals_at(ann.get("/suggestion"), "current") == (3, 5, 5, 3, 2_666)
      expect compared(ann) == ["p same", "c same", "a same"]

      bo = log_in("Bo")
      expect exclusions_of(bo) == "" and suggestion_of(bo) == "Loud Scout Pat"
    }
  })
}

test "an excluded follow isn't suggested, but is still followed and judged" with scenarios {
  with_server(() => {
    ann = play_anns_day()
    follows_before = ann.get("/follows").body
    exclude(ann, "Scout Bo")
    expect exclusions_of(ann) == "Bo Scout" and suggestion_of(ann) == "Pat Cy"
    expect totals_at(ann.get("/suggestion"), "suggested") == (2, 3, 3, 3, 1_973)
    expect compared(ann) == ["p same", "c later", "a later"]

    expect ann.get("/follows").body == follows_before
    expect verdict_on(ann, "Bo") == "lost 0, delayed 2" and redundant_follows(ann) == ["Cy"]

    expect ann.delete("/exclusions/Scout").status() == 204
    expect suggestion_of(ann) == "Pat Scout"
    story = post_link(log_in("Bo"), "h").text_at("story")
    expect ann.get("/timeline").text_at("stories.0.story") == story
  })
}

test "an excluded account's post still gives a story its topic and its start" with scenarios {
  with_server(() => {
    ann = play_anns_day()
    expect set_preferences(ann, ["law"], daily_limit: 20).status() == 204
    _ = post_link(log_in("Loud"), "law", ["law"])
    move_clock(3h)
    _ = post_link(log_in("Bo"), "law")
    expect suggestion_of(ann) == "Pat Loud"

    exclude(ann, "Loud")
    expect gains(ann) == "Pat 0, Bo 666"
  })
}

test "a draft isn't offered an excluded account, which can still be listed and switched to"
    with scenarios {
  with_server(() => {
    ann = play_anns_day()
    exclude(ann, "Scout")
    expect could_add(ann.get("/draft")) == "Loud 3000 3 1, Bo 1666 2 0, Cy 973 2 0"

    expect copy_suggestion(ann).status() == 204
    expect draft_of(ann) == "Bo Pat" and names_at(ann.get("/draft"), "could_add") == "Loud"

    list_one(ann, "Scout")
    expect totals_at(ann.get("/draft"), "draft") == (3, 5, 5, 4, 4_000)
    expect switch_to_draft(ann).body == `{"added":["Scout"],"dropped":["Cy"]}`
    expect exclusions_of(ann) == "Scout" and suggestion_of(ann) == "Pat Bo"
  })
}

test "ten accounts are still offered when some of the best are excluded" with scenarios {
  with_server(() => {
    ann = play_anns_day()
    newcomers = List.filled_by(10, i => "N{(i + 1).zero_pad(2)}")
    for name in newcomers { _ = post_link(sign_up(name), name) }
    expect names_at(ann.get("/draft"), "could_add") == "Loud Scout {newcomers[..8].join(" ")}"

    exclude(ann, "Loud Scout N01")
    expect names_at(ann.get("/draft"), "could_add") == "{newcomers[1..].join(" ")} Bo"
    expect suggestion_of(ann) == "Pat N02 N03"
  })
}

test "whoever takes an excluded account's name is offered as anyone is" with scenarios {
  with_server(() => {
    ann = play_anns_day()
    exclude(ann, "Scout Loud")
    expect log_in("Scout").delete("/me").status() == 204
    newcomer = sign_up("Scout")
    for page in ["n", "o"] { _ = post_link(newcomer, page) }

    expect exclusions_of(ann) == "Loud"
    expect could_add(ann.get("/draft")).split_text(", ").has("Scout 2000 2 0")
    expect not names_at(ann.get("/draft"), "could_add").contains("Loud")
  })
}

// This takes about a minute, since it really signs up 10,000 followers.
test "an account with no room is suggested only to those who follow it" with scenarios {
  set_time_limit(20m)
  with_server(() => {
    (ann, bo, cy, star) = (sign_up("Ann"), sign_up("Bo"), sign_up("Cy"), sign_up("Star"))
    for fan in sign_up_many(List.filled_by(9_999, i => "fan{i}")) { start_following(fan, "Star") }
    start_following(cy, "Star")

    for page in ["b", "a"] { _ = post_link(star, page) }
    move_clock(3h)
    _ = post_link(bo, "a")
    expect gains(cy) == "Star 2000" and gains(ann) == "Bo 666"
    expect names_at(ann.get("/draft"), "could_add") == "Bo"
    expect ann.get("/comparison").json_at("suggested") == `["Bo"]`

    expect copy_suggestion(ann).status() == 204
    expect switch_to_draft(ann).json_at("added") == `["Bo"]`
    list_one(ann, "Star")
    expect refusal(switch_to_draft(ann)) == "409 too_many_followers"

    expect cy.delete("/follows/Star").status() == 204
    expect gains(ann) == "Star 2000"
  })
}

// All the advice that names accounts to follow, for a reader with an empty draft.
fn recommendations(month: Month) -> (List<SuggestedAccount>, List<Text>, List<Addition>) {
  (suggestion_for(month).accounts, month.suggested_list(), draft_advice.judge(month, []).could_add)
}

// Each account has 9,999 followers, and may get its last in the reader or in a stranger. The second
// world has none of those strangers, and there the reader has excluded the accounts that they
// filled.
test "the advice passes over an account with no room just as if it were excluded" {
  (now, names) = (Moment.from_seconds(86_400 * 20_000), ["me", "bo", "cy", "di"])
  var tx = saved_state.fake_tx("", now), crowded = State {}, rng = random.new(1)
  ids = names.map(name => members.add_account(edit tx, name, members.no_password(), database).id)
  (me, plain) = (ids[0], Follow { is_pinned: false })
  for id in ids[1..] {
    for i in 0..9_999 { crowded.follows.put(("{i}", id), Private("{i}", plain)) }
  }

  viewer = access.writer_for(saved_state.fake_tx(me, now))
  for _ in 0..300 {
    var state = copy crowded, filled = List<Text>()
    for id in ids[1..] {
      for story in 0..4 {
        post = Post { at: now - 1h * rng.below(12), topics: [] }
        if rng.below(2) == 0 { state.posts.put(("{story}", id), post) }
      }

      match rng.below(3) {
        0 => state.follows.put((me, id), Private(me, Follow { is_pinned: rng.below(3) == 0 }))
        1 => filled.push(id)
        else => {}
      }
    }

    var second = copy state
    second.exclusions.put(me, Private(me, Exclusions { accounts: filled }))
    for id in filled { state.follows.put(("last", id), Private("last", plain)) }

    (found, expected) = (
      Month.load(state, tx.members, viewer, period.last_month(now)),
      Month.load(second, tx.members, viewer, period.last_month(now)),
    )

    for name in found.suggested_list() {
      expect not filled.has(accounts.named(tx.members, name).id)
    }

    expect recommendations(found) == recommendations(expected)
  }
}
