import ./samples { list_of, start, story }

expect points_after(0s) == 1_000
expect points_after(6h) == 500
expect points_after(24h) == 200
expect points_after(24h * 31) == 8  // Even the latest that a story can come is better than never.

test "a story counts once, at the earliest time on the list" {
  stories = [story([("cy", 26), ("ann", 2), ("bo", 8)])]
  expect total(stories, list_of("ann bo cy"), start) == 1_000
  expect total(stories, list_of("bo cy"), start) == 500
  expect total(stories, list_of("cy"), start) == 200
  expect total(stories, list_of("di"), start) == 0
}

test "only stories that are new and on topic count" {
  stories = [
    story([("ann", 0)]),
    story([("ann", 3)]),
    story([("ann", 1)], is_on_topic: false),
    story([("ann", 1), ("bo", -1)]),
    story([("ann", 1)], had_arrived: true),
  ]

  expect total(stories, list_of("ann"), start) == 2_000
}
