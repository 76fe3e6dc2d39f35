import random
import server/members
import server/private_rows { Private }
import server/saved_state
import server/scenarios { Reply, TestClient, day, kill, move_clock, start, wait }
import ./state { Exclusions, Follow, Post }
import ./helpers {
  compared, copy_suggestion, draft_of, exclude, exclusions_of, list_all, list_one, log_in, names_at,
  pin, play_anns_day, post_link, refusal, repost_story, set_preferences, sign_up, sign_up_many,
  start_following, suggestion_of, switch_to_draft, with_server,
}

// Ann reads about law, and follows Echo, Gossip and Slow. Scout is first with every story on law,
// and Echo only repeats Slow.
fn set_up_office() -> TestClient {
  (ann, scout, slow) = (sign_up("ann"), sign_up("scout"), sign_up("slow"))
  (echo, gossip) = (sign_up("echo"), sign_up("gossip"))
  expect set_preferences(ann, ["law"], daily_limit: 10).status() == 204
  for name in ["echo", "gossip", "slow"] { start_following(ann, name) }

  for page in ["ruling", "appeal", "scoop"] { _ = post_link(scout, page, ["Law"]) }
  _ = post_link(gossip, "party", ["fun"])
  move_clock(6h)
  for page in ["ruling", "appeal"] { _ = post_link(slow, page) }
  move_clock(1h)
  _ = post_link(echo, "ruling")
  ann
}

fn redundant_follows(reader: TestClient) -> List<Text> {
  report = json.decode<RedundancyResponse>(reader.get("/redundancy").body)
  report.follows.filter(verdict => verdict.redundant).map(verdict => verdict.account)
}

test "only a follow that adds nothing on any topic is redundant" with scenarios {
  with_server(() => {
    report = set_up_office().get("/redundancy")
    expect report.json_at("follows.0")
      == `{"account":"echo","pinned":false,"redundant":true,"lost":0,"delayed":0,"on_topic":0}`
    expect report.json_at("follows.1")
      == `{"account":"gossip","pinned":false,"redundant":false,"lost":1,"delayed":0,"on_topic":0}`
    expect report.json_at("follows.2")
      == `{"account":"slow","pinned":false,"redundant":false,"lost":1,"delayed":1,"on_topic":2}`
  })
}

test "a post counts until the end of the 30th day after it" with scenarios {
  with_server(() => {
    _ = set_up_office()  // This leaves the time at 16:00.
    move_clock(day * 30 + 7h + 59m)
    expect redundant_follows(log_in("ann")) == ["echo"]
    move_clock(1m)
    expect redundant_follows(log_in("ann")) == ["echo", "gossip", "slow"]
  })
}

test "an account that has left no longer makes another redundant" with scenarios {
  with_server(() => {
    ann = set_up_office()
    expect log_in("slow").delete("/me").status() == 204
    expect redundant_follows(ann) == []
  })
}

test "one account that's early on the reader's topics replaces three follows" with scenarios {
  with_server(() => {
    reply = set_up_office().get("/suggestion")
    expect reply.json_at("accounts")
      == `[{"account":"scout","pinned":false,"followed":false,"posts":3,"gain":3000}]`
    expect reply.json_at("suggested")
      == `{"accounts":1,"posts":3,"busiest_day":3,"stories":3,"coverage":3000}`

    // Slow is a few milliseconds over six hours late with two stories.
    expect reply.json_at("current")
      == `{"accounts":3,"posts":4,"busiest_day":4,"stories":2,"coverage":998}`
  })
}

test "pins come first and use up the limit, and the reply says if they pass it" with scenarios {
  with_server(() => {
    ann = set_up_office()
    expect set_preferences(ann, ["law"], daily_limit: 3).status() == 204
    pin(ann, "gossip")
    expect suggestion_of(ann) == "gossip slow"
    expect ann.get("/suggestion").json_at("over_limit") == "false"

    pin(ann, "scout")
    expect suggestion_of(ann) == "gossip scout"
    expect ann.get("/suggestion").json_at("over_limit") == "true"
  })
}

test "with no topics every story counts, and a reader isn't told to follow themselves"
    with scenarios {
  with_server(() => {
    _ = set_up_office()
    expect suggestion_of(log_in("scout")) == "gossip"  // Slow only repeats Scout's finds.
  })
}

test "the comparison shows what would have come earlier or never, and what's new" with scenarios {
  with_server(() => {
    ann = set_up_office()
    all: List<Text> = ["party never", "scoop new", "appeal earlier", "ruling earlier"]
    expect compared(ann, "limit=4") == all and compared(ann, "limit=1") == all
    expect compared(ann, "outcome=never") == ["party never"]
    expect compared(ann, "on_topic=true&limit=2") == all[1..]
    expect ann.get("/comparison?outcome=sometimes").status() == 400

    reply = ann.get("/comparison?outcome=earlier&limit=1")
    expect reply.json_at("counts") == `{"earlier":2,"later":0,"never":1,"new":1,"same":0}`
    expect reply.text_at("stories.0.suggested.via") == "scout"
    expect reply.text_at("stories.0.current.via") == "slow"
    expect reply.text_at("stories.0.current.at") == ann.get("/timeline").text_at("stories.0.at")
  })
}

test "a tight limit makes stories come later, and a pinned account's come as before"
    with scenarios {
  with_server(() => {
    ann = set_up_office()
    start_following(ann, "scout")
    pin(ann, "gossip")
    expect set_preferences(ann, ["law"], daily_limit: 3).status() == 204
    expect compared(ann) == ["party same", "scoop never", "appeal later", "ruling later"]
  })
}

test "a post from before the period, which never reached the reader, makes nobody redundant"
    with scenarios {
  with_server(() => {
    (ann, bo) = (sign_up("ann"), sign_up("bo"))
    _ = sign_up("cy")
    _ = post_link(bo, "essay")
    for name in ["bo", "cy"] { start_following(ann, name) }

    move_clock(day * 40)
    _ = post_link(log_in("cy"), "essay")
    reader = log_in("ann")
    expect reader.get("/timeline").text_at("stories.0.via") == "cy"
    expect redundant_follows(reader) == ["bo"]
    expect compared(reader) == ["essay never"]
  })
}

test "a story that the reader had before the period earns nothing, though its first poster has left"
    with scenarios {
  with_server(() => {
    (ann, bo) = (sign_up("ann"), sign_up("bo"))
    _ = sign_up("cy")
    for name in ["bo", "cy"] { start_following(ann, name) }
    _ = post_link(bo, "essay")
    expect bo.delete("/me").status() == 204

    move_clock(day * 40)
    _ = post_link(log_in("cy"), "essay")
    reader = log_in("ann")
    expect redundant_follows(reader) == ["cy"]
    expect suggestion_of(reader) == "" and compared(reader) == []
  })
}

fn verdict_on(reader: TestClient, account: Str) -> Text {
  report = json.decode<RedundancyResponse>(reader.get("/redundancy").body)
  verdict = report.follows.first_where(it => it.account == account) else panic("not followed")
  "lost {verdict.lost}, delayed {verdict.delayed}"
}

// Returns a post as the comparison would show it.
fn delivery_by(account: Str, post: Reply) -> Text {
  json.object().put("at", post.text_at("at")).put("via", account).finish()
}

test "an account that only repeats the reader's own links gets no credit" with scenarios {
  with_server(() => {
    (ann, fan) = (sign_up("ann"), sign_up("fan"))
    start_following(ann, "fan")
    own = post_link(ann, "a")
    move_clock(1h)
    expect repost_story(fan, own.text_at("story")).status() == 201

    expect redundant_follows(ann) == ["fan"] and verdict_on(ann, "fan") == "lost 0, delayed 0"
    expect suggestion_of(ann) == ""
    expect ann.get("/suggestion").json_at("current")
      == `{"accounts":1,"posts":1,"busiest_day":1,"stories":0,"coverage":0}`

    expect compared(ann) == ["a same"]
    for side in ["current", "suggested"] {
      expect ann.get("/comparison").json_at("stories.0.{side}") == delivery_by("ann", own)
    }

    _ = post_link(ann, "b")
    expect ann.get("/comparison").int_at("counts.same") == 2
  })
}

test "an account that was earlier than the reader's own find gets credit for being sooner"
    with scenarios {
  with_server(() => {
    (ann, fan, scout) = (sign_up("ann"), sign_up("fan"), sign_up("scout"))
    start_following(ann, "fan")
    first = post_link(scout, "a")
    move_clock(2h)
    own = post_link(ann, "a")
    move_clock(1h)
    _ = post_link(fan, "a")

    advice = ann.get("/suggestion")
    expect suggestion_of(ann) == "scout" and advice.int_at("accounts.0.gain") == 1_000
    expect advice.int_at("current.coverage") == 0

    expect compared(ann) == ["a earlier"]
    expect ann.get("/comparison").json_at("stories.0.current") == delivery_by("ann", own)
    expect ann.get("/comparison").json_at("stories.0.suggested") == delivery_by("scout", first)

    start_following(ann, "scout")
    expect verdict_on(ann, "scout") == "lost 0, delayed 1" and redundant_follows(ann) == ["fan"]
  })
}

test "reposting what an account brought takes nothing from that account" with scenarios {
  with_server(() => {
    (ann, bo) = (sign_up("ann"), sign_up("bo"))
    start_following(ann, "bo")
    first = post_link(bo, "a")
    move_clock(1h)
    expect repost_story(ann, first.text_at("story")).status() == 201

    expect verdict_on(ann, "bo") == "lost 1, delayed 0"
    expect ann.get("/suggestion").int_at("current.coverage") == 1_000
  })
}

fn totals_at(reply: Reply, field: Str) -> (Int, Int, Int, Int, Int) {
  totals = json.decode<Totals>(reply.json_at(field))
  (totals.accounts, totals.posts, totals.busiest_day, totals.stories, totals.coverage)
}

// Returns each account that could be added, with its gain, its posts and the days over.
fn could_add(draft: Reply) -> Text {
  additions = json.decode<List<Addition>>(draft.json_at("could_add"))
  additions.map(it => "{it.account} {it.gain} {it.posts} {it.days_over}").join(", ")
}

test "a draft shows what dropping several follows together would cost" with scenarios {
  with_server(() => {
    ann = play_anns_day()
    reply = ann.get("/draft")
    expect reply.json_at("period.start") == ann.get("/suggestion").json_at("period.start")
    expect totals_at(reply, "current") == (3, 5, 5, 3, 2_666)
    expect totals_at(reply, "draft") == (1, 1, 1, 1, 1_000) and reply.int_at("days_over") == 0
    expect could_add(reply) == "Loud 3000 3 1, Scout 2000 2 0, Bo 1666 2 0, Cy 973 2 0"

    expect verdict_on(ann, "Bo") == "lost 0, delayed 2" and redundant_follows(ann) == ["Cy"]
    expect compared(ann, "list=draft&limit=1") == ["p same", "c never", "a never"]
    expect compared(ann, "list=draft&outcome=same") == ["p same"]
    for route in ["/comparison", "/redundancy"] {
      for list in ["mine", "current", "suggestion", "DRAFT", ""] {
        expect ann.get("{route}?list={list}").status() == 400
      }
    }
  })
}

// Returns all that a reader's draft mustn't change.
fn without_draft(reader: TestClient) -> List<Text> {
  [
    ("/follows", "follows"),
    ("/timeline", "stories"),
    ("/suggestion", "accounts"),
    ("/redundancy", "follows"),
    ("/comparison", "stories"),
  ].map(((route, field)) => reader.get(route).json_at(field))
}

test "a draft may go over the limit, and changes no follows or other advice" with scenarios {
  with_server(() => {
    ann = play_anns_day()
    before = without_draft(ann)
    expect copy_suggestion(ann).status() == 204
    copied = ann.get("/draft")
    expect totals_at(copied, "draft") == (2, 3, 3, 3, 3_000) and copied.int_at("days_over") == 0
    expect could_add(copied) == "Loud 3000 3 1, Bo 1000 2 1, Cy 545 2 1"

    list_one(ann, "Bo")
    with_bo = ann.get("/draft")
    expect totals_at(with_bo, "draft") == (3, 5, 5, 4, 4_000) and with_bo.int_at("days_over") == 1
    expect could_add(with_bo) == "Loud 3000 3 1"
    expect compared(ann, "list=draft") == ["p same", "c same", "b new", "a earlier"]
    expect ann.get("/comparison?list=draft").json_at("suggested") == `["Bo","Pat","Scout"]`

    expect without_draft(ann) == before and suggestion_of(ann) == "Pat Scout"
    expect draft_of(log_in("Bo")) == ""
  })
}

test "a draft's accounts are judged as follows are, and get nothing for a find" with scenarios {
  with_server(() => {
    (ann, fan) = (play_anns_day(), sign_up("Fan"))
    own = post_link(ann, "z")
    move_clock(1h)
    expect repost_story(fan, own.text_at("story")).status() == 201

    expect names_at(ann.get("/draft"), "could_add") == "Loud Scout Bo Cy"
    expect list_all(ann, "Scout Fan Bo Scout").status() == 204
    expect draft_of(ann) == "Bo Fan Pat Scout"
    expect totals_at(ann.get("/draft"), "draft") == (4, 6, 6, 4, 4_000)

    report = json.decode<RedundancyResponse>(ann.get("/redundancy?list=draft").body)
    expect report.follows.map(it => "{it.account} {it.redundant} {it.lost} {it.delayed}")
      == ["Bo false 1 0", "Fan true 0 0", "Pat false 1 0", "Scout false 1 1"]
    expect report.follows.map(it => it.pinned) == [false, false, true, false]

    expect compared(ann, "list=draft")[0] == "z same"
    expect ann.get("/comparison?list=draft").json_at("stories.0.suggested")
      == delivery_by("Ann", own)
  })
}

test "just ten accounts are offered, though more tie with the tenth" with scenarios {
  with_server(() => {
    ann = sign_up("ann")
    for i in reverse 0..12 { _ = post_link(sign_up("m{i.zero_pad(2)}"), "{i}") }
    start_following(ann, "m11")
    expect names_at(ann.get("/draft"), "could_add") == "m11 m00 m01 m02 m03 m04 m05 m06 m07 m08"
  })
}

// Returns each suggested account with its gain.
fn gains(reader: TestClient) -> Text {
  reply = json.decode<SuggestionResponse>(reader.get("/suggestion").body)
  reply.accounts.map(it => "{it.account} {it.gain}").join(", ")
}

test "the next best takes an excluded account's place, for that reader alone" with scenarios {
  with_server(() => {
    ann = play_anns_day()
    expect exclusions_of(ann) == "" and suggestion_of(ann) == "Pat Scout"
    exclude(ann, "Scout Scout")

    for is_restarted in [false, true] {
      if is_restarted {
        kill()
        start([])
      }

      expect exclusions_of(ann) == "Scout" and gains(ann) == "Pat 1000, Bo 1666"
      expect totals_at(ann.get("/suggestion"), "suggested") == (2, 3, 3, 3, 2_666)
      expect totals_at(ann.get("/suggestion"), "current") == (3, 5, 5, 3, 2_666)
      expect compared(ann) == ["p same", "c same", "a same"]

      bo = log_in("Bo")
      expect exclusions_of(bo) == "" and suggestion_of(bo) == "Loud Scout Pat"
    }
  })
}

test "an excluded follow isn't suggested, but is still followed and judged" with scenarios {
  with_server(() => {
    ann = play_anns_day()
    follows_before = ann.get("/follows").body
    exclude(ann, "Scout Bo")
    expect exclusions_of(ann) == "Bo Scout" and suggestion_of(ann) == "Pat Cy"
    expect totals_at(ann.get("/suggestion"), "suggested") == (2, 3, 3, 3, 1_973)
    expect compared(ann) == ["p same", "c later", "a later"]

    expect ann.get("/follows").body == follows_before
    expect verdict_on(ann, "Bo") == "lost 0, delayed 2" and redundant_follows(ann) == ["Cy"]

    expect ann.delete("/exclusions/Scout").status() == 204
    expect suggestion_of(ann) == "Pat Scout"
    story = post_link(log_in("Bo"), "h").text_at("story")
    expect ann.get("/timeline").text_at("stories.0.story") == story
  })
}

test "an excluded account's post still gives a story its topic and its start" with scenarios {
  with_server(() => {
    ann = play_anns_day()
    expect set_preferences(ann, ["law"], daily_limit: 20).status() == 204
    _ = post_link(log_in("Loud"), "law", ["law"])
    move_clock(3h)
    _ = post_link(log_in("Bo"), "law")
    expect suggestion_of(ann) == "Pat Loud"

    exclude(ann, "Loud")
    expect gains(ann) == "Pat 0, Bo 666"
  })
}

test "a draft isn't offered an excluded account, which can still be listed and switched to"
    with scenarios {
  with_server(() => {
    ann = play_anns_day()
    exclude(ann, "Scout")
    expect could_add(ann.get("/draft")) == "Loud 3000 3 1, Bo 1666 2 0, Cy 973 2 0"

    expect copy_suggestion(ann).status() == 204
    expect draft_of(ann) == "Bo Pat" and names_at(ann.get("/draft"), "could_add") == "Loud"

    list_one(ann, "Scout")
    expect totals_at(ann.get("/draft"), "draft") == (3, 5, 5, 4, 4_000)
    expect switch_to_draft(ann).body == `{"added":["Scout"],"dropped":["Cy"]}`
    expect exclusions_of(ann) == "Scout" and suggestion_of(ann) == "Pat Bo"
  })
}

test "ten accounts are still offered when some of the best are excluded" with scenarios {
  with_server(() => {
    ann = play_anns_day()
    newcomers = List.filled_by(10, i => "N{(i + 1).zero_pad(2)}")
    for name in newcomers { _ = post_link(sign_up(name), name) }
    expect names_at(ann.get("/draft"), "could_add") == "Loud Scout {newcomers[..8].join(" ")}"

    exclude(ann, "Loud Scout N01")
    expect names_at(ann.get("/draft"), "could_add") == "{newcomers[1..].join(" ")} Bo"
    expect suggestion_of(ann) == "Pat N02 N03"
  })
}

test "whoever takes an excluded account's name is offered as anyone is" with scenarios {
  with_server(() => {
    ann = play_anns_day()
    exclude(ann, "Scout Loud")
    expect log_in("Scout").delete("/me").status() == 204
    newcomer = sign_up("Scout")
    for page in ["n", "o"] { _ = post_link(newcomer, page) }

    expect exclusions_of(ann) == "Loud"
    expect could_add(ann.get("/draft")).split_text(", ").has("Scout 2000 2 0")
    expect not names_at(ann.get("/draft"), "could_add").contains("Loud")
  })
}

fn time_of(reply: Reply, field: Str = "at") -> Moment { json.decode<Moment>(reply.json_at(field)) }

test "the first poster keeps the credit when the clock goes back 40 seconds" with scenarios {
  with_server(() => {
    (ann, bo, cy) = (sign_up("Ann"), sign_up("Bo"), sign_up("Cy"))
    for name in ["Bo", "Cy"] { start_following(ann, name) }
    _ = post_link(bo, "a")
    move_clock(-40s)
    expect verdict_on(ann, "Bo") == "lost 1, delayed 0" and redundant_follows(ann) == ["Cy"]

    wait(5s)
    first = post_link(bo, "b")
    wait(20s)
    expect time_of(post_link(cy, "b")) == time_of(first) + 1ms
    for later in [0s, 1h] {
      move_clock(later)
      expect verdict_on(ann, "Bo") == "lost 1, delayed 1" and redundant_follows(ann) == ["Cy"]
    }
  })
}

test "posts and finds that are dated an hour ahead are today's, and stay first" with scenarios {
  with_server(() => {
    (ann, bo, cy, di) = (sign_up("Ann"), sign_up("Bo"), sign_up("Cy"), sign_up("Di"))
    for (reader, name) in [(ann, "Bo"), (ann, "Cy"), (di, "Cy")] { start_following(reader, name) }
    move_clock(2h)
    firsts = [post_link(ann, "f"), post_link(bo, "a")]
    move_clock(-1h)
    start([])

    for first in firsts {
      again = repost_story(cy, first.text_at("story"))
      expect time_of(again) == time_of(first) + 1ms
      expect time_of(di.get("/timeline"), "stories.0.at") == time_of(again)
    }

    expect post_link(cy, "c").text_at("at").starts_with("2027-03-01T10:00:")
    expect verdict_on(ann, "Bo") == "lost 0, delayed 1"
    expect verdict_on(ann, "Cy") == "lost 1, delayed 0"
    expect gains(ann) == "Bo 1000, Cy 1000"

    reply = ann.get("/suggestion")
    expect totals_at(reply, "suggested") == (2, 4, 4, 2, 2_000)
    expect reply.text_at("period.end").starts_with("2027-03-01T10:00:")
    expect compared(ann) == ["c same", "a same", "f same"]
    expect ann.get("/comparison").json_at("stories.2.current") == delivery_by("Ann", firsts[0])
  })
}

// This takes about a minute, since it really signs up 10,000 followers.
test "an account with no room is suggested only to those who follow it" with scenarios {
  set_time_limit(20m)
  with_server(() => {
    (ann, bo, cy, star) = (sign_up("Ann"), sign_up("Bo"), sign_up("Cy"), sign_up("Star"))
    for fan in sign_up_many(List.filled_by(9_999, i => "fan{i}")) { start_following(fan, "Star") }
    start_following(cy, "Star")

    for page in ["b", "a"] { _ = post_link(star, page) }
    move_clock(3h)
    _ = post_link(bo, "a")
    expect gains(cy) == "Star 2000" and gains(ann) == "Bo 666"
    expect names_at(ann.get("/draft"), "could_add") == "Bo"
    expect ann.get("/comparison").json_at("suggested") == `["Bo"]`

    expect copy_suggestion(ann).status() == 204
    expect switch_to_draft(ann).json_at("added") == `["Bo"]`
    list_one(ann, "Star")
    expect refusal(switch_to_draft(ann)) == "409 too_many_followers"

    expect cy.delete("/follows/Star").status() == 204
    expect gains(ann) == "Star 2000"
  })
}

// All the advice that names accounts to follow, for a reader with an empty draft.
fn Month.recommendations(self) -> (List<SuggestedAccount>, List<Text>, List<Addition>) {
  (@suggestion().accounts, @suggested_list(), @judge([]).could_add)
}

// Each account has 9,999 followers, and may get its last in the reader or in a stranger. The second
// world has none of those strangers, and there the reader has excluded the accounts that they
// filled.
test "the advice passes over an account with no room just as if it were excluded" {
  (now, names) = (Moment.from_seconds(86_400 * 20_000), ["me", "bo", "cy", "di"])
  var tx = saved_state.fake_tx("", now), crowded = State {}, rng = random.new(1)
  ids = names.map(name => members.add_account(edit tx, name, members.no_password(), database).id)
  (me, plain) = (ids[0], Follow { is_pinned: false })
  for id in ids[1..] {
    for i in 0..9_999 { crowded.follows.put(("{i}", id), Private("{i}", plain)) }
  }

  viewer = access.writer_for(saved_state.fake_tx(me, now))
  for _ in 0..300 {
    var state = copy crowded, filled = List<Text>()
    for id in ids[1..] {
      for story in 0..4 {
        post = Post { at: now - 1h * rng.below(12), topics: [] }
        if rng.below(2) == 0 { state.posts.put(("{story}", id), post) }
      }

      match rng.below(3) {
        0 => state.follows.put((me, id), Private(me, Follow { is_pinned: rng.below(3) == 0 }))
        1 => filled.push(id)
        else => {}
      }
    }

    var second = copy state
    second.exclusions.put(me, Private(me, Exclusions { accounts: filled }))
    for id in filled { state.follows.put(("last", id), Private("last", plain)) }

    (found, expected) = (
      Month.load(state, tx.members, viewer, period.last_month(now)),
      Month.load(second, tx.members, viewer, period.last_month(now)),
    )

    for name in found.suggested_list() { expect not filled.has(named(tx.members, name).id) }
    expect found.recommendations() == expected.recommendations()
  }
}
