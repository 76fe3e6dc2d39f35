import ./samples { hour, list_of, start, story }

test "a story comes with its earliest carry on the list, whatever their order" {
  news = story([("ann", 5), ("bo", 1), ("cy", 3)])
  expect news.first_carry(list_of("ann bo cy"))?.at == hour(1)
  expect news.first_carry(list_of("ann cy"))?.at == hour(3)
  expect news.first_carry(list_of("ann bo cy"), "bo")?.at == hour(3)
  expect news.first_carry(list_of("di")) is none
}

expect outcome(hour(2), hour(1), start) == :earlier
expect outcome(hour(1), hour(2), start) == :later
expect outcome(hour(0), hour(0), start) == :same
expect outcome(hour(0), none, start) == :never
expect outcome(none, hour(0), start) == :new
expect outcome(none, none, start) is none

test "a story from before the period counts only if one list brings it during the period" {
  expect outcome(hour(-1), hour(1), start) == :later
  expect outcome(hour(1), hour(-1), start) == :earlier
  expect outcome(hour(-2), hour(-1), start) is none
  expect outcome(hour(-1), none, start) is none
}
