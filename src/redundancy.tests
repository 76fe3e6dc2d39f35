import ./samples { find_at, hour, list_of, start, story }

test "an account is needed for the stories that it brings alone or first" {
  stories = [
    story([("ann", 1), ("stranger", 0)]),
    story([("ann", 1), ("bo", 2), ("echo", 3)]),
    story([("bo", 1), ("echo", 2)], is_on_topic: false),
  ]

  expect losses(stories, list_of("ann bo echo silent"), start) == Map.of_pairs([
    ("ann", Loss { lost: 1, delayed: 1, on_topic: 2 }),
    ("bo", Loss { delayed: 1 }),
  ])
}

test "two accounts that always tie are each redundant, until one is dropped" {
  stories = [story([("ann", 1), ("bo", 1)])]
  expect losses(stories, list_of("ann bo"), start).is_empty()
  expect losses(stories, list_of("ann"), start).has("ann")
}

test "a delay of a millisecond is a delay" {
  var news = story([("ann", 1)])
  news.carries.push(Carry { account: "bo", at: hour(1) + 1ms })
  expect losses([news], list_of("ann bo"), start).keys() == ["ann"]
}

test "a story from before the period matters only if it would have come during it" {
  stories = [story([("ann", -5), ("bo", 1)])]
  expect losses(stories, list_of("ann"), start).is_empty()
  expect losses(stories, list_of("bo"), start).get("bo")?.lost == 1
  expect losses(stories, list_of("ann bo"), start) == losses(stories, list_of("bo"), start)
}

test "an account isn't needed for a story that the reader had before the period" {
  stories = [story([("ann", -5), ("bo", -1), ("cy", 1)], had_arrived: true)]
  expect verdicts(stories, list_of("ann bo cy"), list_of(""), start).all(it => it.redundant)
}

test "dropping an account can delay the reader's find, but never lose it" {
  stories = [find_at(2, [("scout", 1), ("tie", 2), ("fan", 3)])]
  expect losses(stories, list_of("scout"), start)["scout"] == Loss { delayed: 1, on_topic: 1 }
  expect losses(stories, list_of("tie fan"), start).is_empty()
}
