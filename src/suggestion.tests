import ./replay { Story }
import ./samples { list_of, month, story }

// Returns the suggested accounts in order, each with its gain.
fn suggested(
  stories: [Story],
  daily_limit: Int = 10,
  pinned: Str = "",
  followed: Str = "",
  max_accounts: Int = 10,
  excluded: Str = "",
) -> Text {
  wishes = Wishes {
    reader: "me",
    pinned: list_of(pinned).keys(),
    passed_over: list_of(excluded),
    followed: list_of(followed),
    daily_limit,
    max_accounts,
  }

  picks = suggest(candidates.gather(stories, month), wishes)
  picks.map(pick => "{pick.account}:{pick.gain}").join(" ")
}

// Loud has more stories than Quiet, but half of what it posts is off topic.
fn loud_and_quiet() -> List<Story> {
  noise = story([("loud", 1)], is_on_topic: false)
  [story([("loud", 1)]), story([("loud", 1)]), noise, noise, story([("quiet", 1)])]
}

test "accounts are added by coverage per post, and not by coverage" {
  expect suggested(loud_and_quiet()) == "quiet:1000 loud:2000"
  expect suggested(loud_and_quiet(), max_accounts: 1) == "quiet:1000"
  expect suggested([]) == ""
}

test "the limit may be reached but not passed, on each day" {
  expect suggested(loud_and_quiet(), daily_limit: 5) == "quiet:1000 loud:2000"
  expect suggested(loud_and_quiet(), daily_limit: 4) == "quiet:1000"
  expect suggested([story([("ann", 23)]), story([("ann", 24)])], daily_limit: 1) == "ann:2000"
}

test "an account that doesn't fit is passed over for a worse one that does" {
  stories = [story([("busy", 0)]), story([("busy", 0), ("slow", 6)])]
  expect suggested(stories, daily_limit: 1) == "slow:500"
}

test "a story that's covered adds only what it gains by coming sooner" {
  stories = [story([("fast", 0), ("slow", 6), ("echo", 7)])]
  expect suggested(stories) == "fast:1000"
  expect suggested(stories, pinned: "slow") == "slow:500 fast:500"
}

test "pinned accounts are kept, even if they're silent or over the limit" {
  stories = loud_and_quiet() + [story([("tomorrow", 30)])]
  expect suggested(stories, daily_limit: 1, pinned: "loud silent")
    == "loud:2000 silent:0 tomorrow:1000"
}

test "a tie goes to the larger gain, then to a current follow, then to the first name" {
  tie = story([("cy", 1), ("ann", 1), ("bo", 1)])
  expect suggested([tie, story([("cy", 2)])], followed: "bo") == "cy:2000"
  expect suggested([tie], followed: "bo") == "bo:1000"
  expect suggested([tie]) == "ann:1000"
}

test "the reader's own account is passed over" {
  expect suggested([story([("me", 0), ("ann", 6)])]) == "ann:500"
}

test "an excluded account is passed over, though delay still counts from its post" {
  stories = [story([("fast", 0), ("slow", 6)])]
  expect suggested(stories, followed: "fast", excluded: "fast silent") == "slow:500"
  expect suggested(stories, excluded: "fast slow") == ""
  expect suggested(loud_and_quiet(), daily_limit: 4, excluded: "quiet") == "loud:2000"
}

// Returns the accounts that could be added to the list, each with its gain and the days over.
fn additions(stories: [Story], list: Str = "", followed: Str = "", count: Size = 10) -> Text {
  wishes = Wishes {
    reader: "me",
    pinned: [],
    passed_over: Set(),
    followed: list_of(followed),
    daily_limit: 1,
    max_accounts: 0,
  }

  found = best_additions(list_of(list).keys(), candidates.gather(stories, month), wishes, count)
  found.map(it => "{it.account}:{it.gain}:{it.days_over}").join(" ")
}

test "additions are ranked by coverage per post, whether or not they fit" {
  expect additions(loud_and_quiet()) == "quiet:1000:0 loud:2000:1"
  expect additions(loud_and_quiet(), count: 1) == "quiet:1000:0"
  expect additions(loud_and_quiet(), list: "loud silent") == "quiet:1000:1"
  expect additions([]) == ""
}

test "each addition is judged alone, and ties go as they do in a suggestion" {
  tie = story([("me", 1), ("di", 1), ("cy", 1), ("ann", 1), ("bo", 1)])
  expect additions([tie, story([("cy", 30)])], followed: "di")
    == "cy:2000:0 di:1000:0 ann:1000:0 bo:1000:0"
  expect additions([tie], list: "bo") == ""
}
