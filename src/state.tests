// These tests break each rule in `State.rules` on purpose. The routes never do, so nothing else
// would notice if a rule were weakened or removed.
import server/members

const now = Moment.from_seconds(1_000)

fn sample_state() -> State {
  var state = State {}
  state.preferences.put("ann", preferences_of("ann"))
  state.drafts.put("ann", draft_of("ann"))
  state.exclusions.put("ann", exclusions_of("ann"))
  state.stories.put("story", story_at("story"))
  state.posts.put(("story", "ann"), post_at(now - 1s))
  state.follows.put(("cy", "ann"), follow_by("cy"))
  for reader in ["ann", "cy"] {
    state.arrivals.put((reader, "story"), arrival_for(reader, now - 1s, "ann"))
  }

  for reader in ["cy", "di"] { state.follows.put((reader, "bo"), follow_by(reader)) }
  state
}

fn arrival_for(reader: Str, at: Moment, via: Str) -> Private<Arrival> {
  Private(reader, Arrival { at, via })
}

fn follow_by(reader: Str, is_pinned: Bool = false) -> Private<Follow> {
  Private(reader, Follow { is_pinned })
}

fn story_at(page: Str) -> Story { Story { link: Link("https://example.com/{page}") } }

fn post_at(at: Moment) -> Post { Post { at, topics: [] } }

fn preferences_of(owner: Str) -> Private<Preferences> {
  Private(owner, Preferences { topics: [], daily_limit: 5 })
}

fn draft_of(owner: Str) -> Private<Draft> { Private(owner, Draft { listed: ["cy"] }) }

fn exclusions_of(owner: Str) -> Private<Exclusions> {
  Private(owner, Exclusions { accounts: ["di"] })
}

// Returns whether the rules let `user_id` make this edit to the sample state. A fake change has no
// members, so to the rules this user has left.
fn is_allowed(user_id: Str, make_edit: fn(edit State)) -> Bool {
  passes_rules(sample_state(), saved_state.fake_tx(user_id, now), make_edit)
}

fn passes_rules(before: State, take tx: Tx, make_edit: fn(edit State)) -> Bool {
  var after = copy before
  make_edit(edit after)
  saved_state.run_rules(before, after, edit tx)
  tx.broken_rule is none
}

// Returns a change that's made by a member who hasn't left.
fn member_tx() -> Tx {
  var sign_up = saved_state.fake_tx("", now)
  member = members.add_account(edit sign_up, "flo", members.no_password(), database).to_member()
  var tx = saved_state.fake_tx(member.id, now)
  tx.members = sign_up.members
  tx
}

// Saves a post of Bo's, and delivers it to everyone that it should reach.
fn post_as_bo(edit state: State, story: Str = "story", at: Moment = now) {
  state.posts.put((story, "bo"), post_at(at))
  for reader in ["bo", "cy", "di"] {
    if state.arrivals.has((reader, story)) { continue }
    state.arrivals.put((reader, story), arrival_for(reader, at, "bo"))
  }
}

test "a reader can change only their own preferences" {
  expect is_allowed("ann", state => state.preferences.remove("ann"))
  expect is_allowed("bo", state => state.preferences.put("bo", preferences_of("bo")))
  expect not is_allowed("bo", state => state.preferences.remove("ann"))
  expect not is_allowed("bo", state => state.preferences.put("ann", preferences_of("bo")))
  expect not is_allowed("bo", state => state.preferences.put("bo", preferences_of("ann")))
}

test "a reader can change only their own draft" {
  expect is_allowed("ann", state => state.drafts.remove("ann"))
  expect is_allowed("bo", state => state.drafts.put("bo", draft_of("bo")))
  expect not is_allowed("bo", state => state.drafts.remove("ann"))
  expect not is_allowed("bo", state => state.drafts.put("cy", draft_of("cy")))
  expect not is_allowed("bo", state => state.drafts.put("bo", draft_of("ann")))
}

test "a reader can change only their own exclusions" {
  expect is_allowed("ann", state => state.exclusions.remove("ann"))
  expect is_allowed("bo", state => state.exclusions.put("bo", exclusions_of("bo")))
  expect not is_allowed("bo", state => state.exclusions.remove("ann"))
  expect not is_allowed("bo", state => state.exclusions.put("cy", exclusions_of("cy")))
  expect not is_allowed("bo", state => state.exclusions.put("bo", exclusions_of("ann")))
}

test "a story never changes" {
  expect is_allowed("bo", state => state.stories.put("new", story_at("new")))
  expect not is_allowed("ann", state => state.stories.put("story", story_at("new")))
  expect not is_allowed("ann", state => state.stories.remove("story"))
}

test "a new story is the only one of its page" {
  page = each("story", "%73tory", "story#:~:text=a/b")
  expect not is_allowed("bo", state => state.stories.put("new", story_at(page)))
  expect not is_allowed("bo", state => {
    state.stories.put("one", story_at("~x"))
    state.stories.put("two", story_at("%7ex"))
  })
}

test "a member can change only their own posts" {
  expect is_allowed("bo", state => post_as_bo(edit state))
  expect not is_allowed("bo", state => state.posts.remove(("story", "ann")))

  // Cy and Ann have the story already, so only the name on the post is wrong.
  expect is_allowed("cy", state => state.posts.put(("story", "cy"), post_at(now)))
  expect not is_allowed("ann", state => state.posts.put(("story", "cy"), post_at(now)))
}

test "posts, arrivals and followers can be taken away only once their member has left" {
  (rows, has_left) = (each("posts", "arrivals", "follows"), each(false, true))
  tx = if has_left { saved_state.fake_tx("flo", now) } else { member_tx() }
  id = copy tx.user_id
  var before = sample_state()
  before.posts.put(("story", id), post_at(now - 1s))
  before.arrivals.put((id, "story"), arrival_for(id, now - 1s, id))
  before.follows.put(("cy", id), follow_by("cy"))

  expect has_left == passes_rules(before, tx, state => match rows {
    "posts" => state.posts.remove(("story", id))
    "arrivals" => state.arrivals.remove((id, "story"))
    else => state.follows.remove(("cy", id))
  })
}

test "a post has to reach its account and every follower" {
  missed = each("bo", "di")
  expect not is_allowed("bo", state => {
    post_as_bo(edit state)
    state.arrivals.remove((missed, "story"))
  })
}

test "a post is of a stored story, and is never edited" {
  expect not is_allowed("bo", state => post_as_bo(edit state, "unknown"))
  expect not is_allowed("ann", state => state.posts.put(("story", "ann"), post_at(now)))
}

test "a post is later than its story's others, and is timed now or else 1 ms after them" {
  (anns, due) = each((-1h, 0s), (-1ms, 0s), (0s, 1ms), (1h, 1h + 1ms))
  bos = each(-1h + 1ms, -1ms, 0s, 1ms, 2ms, 1h, 1h + 1ms, 1h + 2ms)
  var before = sample_state()
  before.posts.put(("story", "ann"), post_at(now + anns))
  expect (bos == due) == passes_rules(before, saved_state.fake_tx("bo", now), state => {
    post_as_bo(edit state, at: now + bos)
  })
}

test "only its reader can change a follow" {
  expect is_allowed("bo", state => state.follows.put(("bo", "ann"), follow_by("bo")))
  expect is_allowed("cy", state => state.follows.remove(("cy", "ann")))
  expect not is_allowed("ann", state => state.follows.put(("bo", "ann"), follow_by("bo")))
  expect not is_allowed("bo", state => state.follows.put(("bo", "ann"), follow_by("ann")))
  expect not is_allowed("bo", state => state.follows.remove(("cy", "ann")))
}

test "no account is both pinned and excluded" {
  (account, is_pinned) = (each("cy", "di"), each(false, true))
  is_both = is_pinned and account == "di"
  expect is_both != is_allowed("ann", state => {
    state.follows.put(("ann", account), follow_by("ann", is_pinned))
  })

  var before = sample_state()
  before.follows.put(("bo", account), follow_by("bo", is_pinned))
  expect is_both != passes_rules(before, saved_state.fake_tx("bo", now), state => {
    state.exclusions.put("bo", exclusions_of("bo"))
  })
}

// Returns whether Bo may save this arrival as he reposts the story.
fn may_deliver(reader: Str, arrival: Private<Arrival>) -> Bool {
  is_allowed("bo", state => {
    post_as_bo(edit state)
    state.arrivals.put((reader, "story"), arrival)
  })
}

test "an arrival stays as it is" {
  expect not may_deliver("cy", arrival_for("cy", now, "bo"))
  expect not is_allowed("ann", state => state.arrivals.remove(("cy", "story")))
}

test "a story arrives only as the reader, or an account that they follow, posts it" {
  expect may_deliver("di", arrival_for("di", now, "bo"))
  expect may_deliver("bo", arrival_for("bo", now, "bo"))
  expect not may_deliver("ed", arrival_for("ed", now, "bo"))
  expect not may_deliver("di", arrival_for("di", now - 1ms, "bo"))
  expect not may_deliver("di", arrival_for("di", now, "ann"))
  expect not may_deliver("di", arrival_for("bo", now, "bo"))

  // Bo hasn't posted it, and Ann did before Ed began to follow her.
  expect not is_allowed("bo", state => {
    state.arrivals.put(("bo", "story"), arrival_for("bo", now, "bo"))
  })

  var before = sample_state()
  before.follows.put(("ed", "ann"), follow_by("ed"))
  expect not passes_rules(before, saved_state.fake_tx("ann", now), state => {
    state.arrivals.put(("ed", "story"), arrival_for("ed", now, "ann"))
  })
}

test "all of a removed member's rows are deleted, and nobody else's are" {
  var state = sample_state(), tx = saved_state.fake_tx("bo", now)
  state.preferences.put("bo", preferences_of("bo"))
  state.drafts.put("bo", draft_of("bo"))
  state.exclusions.put("bo", exclusions_of("bo"))
  for i in 0..2_500 {
    state.posts.put(("{i}", "bo"), post_at(now))
    state.follows.put(("bo", "{i}"), follow_by("bo"))
    state.follows.put(("{i}", "bo"), follow_by("{i}"))
    state.arrivals.put(("bo", "{i}"), arrival_for("bo", now, "ann"))
  }

  while state.remove_some_of_member(edit tx, "bo") {}
  expect state.preferences.all().keys() == ["ann"] and state.drafts.all().keys() == ["ann"]
  expect state.exclusions.all().keys() == ["ann"]
  expect state.posts.all().keys() == [("story", "ann")]
  expect state.follows.all().keys() == [("cy", "ann")]
  expect state.arrivals.all().keys() == [("ann", "story"), ("cy", "story")]
}
