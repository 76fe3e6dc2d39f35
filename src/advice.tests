import random
import server/members
import server/private_rows { Private }
import server/saved_state
import ./state { Exclusions, Follow, Post }

// All the advice that names accounts to follow, for a reader with an empty draft.
fn recommendations(month: Month) -> (List<SuggestedAccount>, List<Text>, List<Addition>) {
  (suggestion_for(month).accounts, month.suggested_list(), judge(month, []).could_add)
}

// Each account has 9,999 followers, and may get its last in the reader or in a stranger. The second
// world has none of those strangers, and there the reader has excluded the accounts that they
// filled.
test "the advice passes over an account with no room just as if it were excluded" {
  (now, names) = (Moment.from_seconds(86_400 * 20_000), ["me", "bo", "cy", "di"])
  var tx = saved_state.fake_tx("", now), crowded = State {}, rng = random.new(1)
  ids = names.map(name => members.add_account(edit tx, name, members.no_password(), database).id)
  (me, plain) = (ids[0], Follow { is_pinned: false })
  for id in ids[1..] {
    for i in 0..9_999 { crowded.follows.put(("{i}", id), Private("{i}", plain)) }
  }

  viewer = access.writer_for(saved_state.fake_tx(me, now))
  for _ in 0..300 {
    var state = copy crowded, filled = List<Text>()
    for id in ids[1..] {
      for story in 0..4 {
        post = Post { at: now - 1h * rng.below(12), topics: [] }
        if rng.below(2) == 0 { state.posts.put(("{story}", id), post) }
      }

      match rng.below(3) {
        0 => state.follows.put((me, id), Private(me, Follow { is_pinned: rng.below(3) == 0 }))
        1 => filled.push(id)
        else => {}
      }
    }

    var second = copy state
    second.exclusions.put(me, Private(me, Exclusions { accounts: filled }))
    for id in filled { state.follows.put(("last", id), Private("last", plain)) }

    (found, expected) = (
      Month.load(state, tx.members, viewer, period.last_month(now)),
      Month.load(second, tx.members, viewer, period.last_month(now)),
    )

    for name in found.suggested_list() { expect not filled.has(named(tx.members, name).id) }
    expect recommendations(found) == recommendations(expected)
  }
}
