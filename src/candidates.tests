import ./samples { find_at, month, story }

test "every post in the period costs, and only new stories on topic are offered" {
  stories = [
    story([("ann", 23)], is_on_topic: false),
    story([("ann", 24), ("early", -1)]),
    story([("ann", 30), ("bo", 24)]),
  ]

  found = gather(stories, month).by_account
  expect found.keys() == ["ann", "bo"]
  expect found["ann"].posts[..3] == [1, 2, 0]
  expect found["ann"].offers == [Offer { story: 2, points: 500 }]
  expect found["bo"].offers == [Offer { story: 2, points: 1_000 }]
}

test "an account that carried a story twice would offer it once, at the earlier time" {
  stories = [story([("ann", 6), ("bo", 0), ("ann", 24), ("bo", 6)])]
  found = gather(stories, month).by_account
  expect found["ann"].offers == [Offer { story: 0, points: 500 }] and found["ann"].posts.sum() == 2
}

test "a post of the reader's find costs a post, and is offered only if it was strictly sooner" {
  stories = [find_at(7, [("first", 0), ("scout", 6), ("tie", 7), ("fan", 8)])]
  found = gather(stories, month).by_account
  expect found["scout"].offers == [Offer { story: 0, points: 500 }]
  for late in ["tie", "fan"] {
    expect found[late].offers == [] and found[late].posts[0] == 1
  }
}

test "a day is over only if the list's posts together pass the limit" {
  stories = [story([("ann", 0), ("bo", 23)]), story([("ann", 24), ("bo", 48)]), story([("bo", 48)])]
  among = gather(stories, month)
  expect [1, 2].map(limit => among.days_over(["ann", "bo", "silent"], limit)) == [2, 0]
  expect among.days_over(["ann"], 1) == 0 and among.days_over([], 1) == 0
}
