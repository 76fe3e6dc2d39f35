import ./samples { month, story }

test "every post in the period costs, and only new stories on topic are offered" {
  stories = [
    story([("ann", 23)], is_on_topic: false),
    story([("ann", 24), ("early", -1)]),
    story([("ann", 30), ("bo", 24)]),
  ]

  found = gather(stories, month)
  expect found.keys() == ["ann", "bo"]
  expect found["ann"].posts[..3] == [1, 2, 0]
  expect found["ann"].offers == [Offer { story: 2, points: 500 }]
  expect found["bo"].offers == [Offer { story: 2, points: 1_000 }]
}
