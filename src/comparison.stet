// Sets the timelines of two follow lists side by side.
import ./replay { Carry, Outcome, Story }

// A story in either timeline, with the carry that would have brought it under each list.
pub data Row { story: read Story, outcome: Outcome, current: Carry?, suggested: Carry? }

pub fn rows(
  stories: [Story],
  current: Set<Text>,
  suggested: Set<Text>,
  start: Moment,
) -> List<Row> {
  from stories

  // Each row has its story's earliest carry on each list, or else the reader's own find, and the
  // outcome of those two times.
  claim every row in result {
    stories.has(row.story)
      and is_first_on(current, row.story, row.current, start)
      and is_first_on(suggested, row.story, row.suggested, start)
      and replay.outcome(row.current?.at, row.suggested?.at) == row.outcome
  }

  // No story is left out that either list would have brought during the period.
  claim every story in stories {
    if comes_in_period(story, current, start) or comes_in_period(story, suggested, start) {
      any row in result { row.story == story }
    }
  }

  // Nor is any that the reader found. They have it under both lists, and no later than they did.
  claim every story in stories {
    if story.find is not none {
      any row in result { row.story == story }
    }
  }

  claim every row in result {
    if row.story.find is some(own) {
      row.outcome is :same | :earlier | :later
        and (row.current is some(came) and (came == own or came.at < own.at))
        and (row.suggested is some(would) and (would == own or would.at < own.at))
    }
  }

  var found = List<Row>()
  for story in stories {
    (before, after) = (story.arrival(current, start), story.arrival(suggested, start))
    outcome = replay.outcome(before?.at, after?.at) else continue
    found.push(Row { story, outcome, current: before, suggested: after })
  }

  found
}

spec fn is_first_on(list: Set<Text>, story: Story, first: Carry?, start: Moment) -> Bool {
  if not comes_in_period(story, list, start) { return first == story.find }
  carry = first else return false
  story.carries.has(carry)
    and story.can_come_by(carry, list, start)
    and every other in story.carries {
      if story.can_come_by(other, list, start) { other.at >= carry.at }
    }
}

spec fn comes_in_period(story: Story, list: Set<Text>, start: Moment) -> Bool {
  any carry in story.carries { story.can_come_by(carry, list, start) }
}
