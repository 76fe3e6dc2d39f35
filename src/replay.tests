import ./samples { find_at, hour, list_of, start, story }

test "a story comes with its earliest carry on the list, whatever their order" {
  news = story([("ann", 5), ("bo", 1), ("cy", 3)])
  expect news.first_carry(list_of("ann bo cy"), start)?.at == hour(1)
  expect news.first_carry(list_of("ann cy"), start)?.at == hour(3)
  expect news.first_carry(list_of("ann bo cy"), start, "bo")?.at == hour(3)
  expect news.first_carry(list_of("di"), start) is none
}

test "a story comes only by a carry in the period, and only if the reader didn't have it" {
  carries = [("ann", -1), ("bo", 0)]
  expect story(carries).first_carry(list_of("ann bo"), start)?.at == hour(0)
  expect story(carries).first_carry(list_of("ann"), start) is none
  expect story(carries, had_arrived: true).first_carry(list_of("ann bo"), start) is none
}

expect outcome(hour(2), hour(1)) == :earlier
expect outcome(hour(1), hour(2)) == :later
expect outcome(hour(0), hour(0)) == :same
expect outcome(hour(0), none) == :never
expect outcome(none, hour(0)) == :new
expect outcome(none, none) is none

test "a find comes by the reader's own post, unless the list had it strictly sooner" {
  news = find_at(2, [("old", -1), ("scout", 1), ("tie", 2), ("fan", 3)])
  expect news.arrival(list_of("old tie fan"), start) == Carry { account: "me", at: hour(2) }
  expect news.arrival(list_of("scout fan"), start) == Carry { account: "scout", at: hour(1) }
  expect news.arrival(list_of("scout fan"), start, "scout") == news.find
}
