// Sets the timelines of two follow lists side by side.
import ./replay { Carry, Outcome, Story }

// A story in either timeline, with the carry that would have brought it under each list.
pub data Row { story: read Story, outcome: Outcome, current: Carry?, suggested: Carry? }

pub fn rows(
  stories: [Story],
  current: Set<Text>,
  suggested: Set<Text>,
  start: Moment,
) -> List<Row> {
  from stories

  // Each row has its story's earliest carry on each list, and the outcome of those two times.
  claim every row in result {
    stories.has(row.story)
      and is_first_on(current, row.story, row.current)
      and is_first_on(suggested, row.story, row.suggested)
      and replay.outcome(row.current?.at, row.suggested?.at, start) == row.outcome
  }

  // No story is left out that either list would have brought during the period.
  claim every story in stories {
    if comes_in_period(story, current, start) or comes_in_period(story, suggested, start) {
      any row in result { row.story == story }
    }
  }

  var found = List<Row>()
  for story in stories {
    (before, after) = (story.first_carry(current), story.first_carry(suggested))
    outcome = replay.outcome(before?.at, after?.at, start) else continue
    found.push(Row { story, outcome, current: before, suggested: after })
  }

  found
}

spec fn is_first_on(list: Set<Text>, story: Story, first: Carry?) -> Bool {
  carry = first else return every other in story.carries { not list.has(other.account) }
  story.carries.has(carry) and list.has(carry.account) and every other in story.carries {
    if list.has(other.account) { other.at >= carry.at }
  }
}

spec fn comes_in_period(story: Story, list: Set<Text>, start: Moment) -> Bool {
  any carry in story.carries { is_first_on(list, story, carry) and carry.at >= start }
}
