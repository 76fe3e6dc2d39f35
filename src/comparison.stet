// Sets the timelines of two follow lists side by side.
import ./replay { Carry, Outcome, Story }

// A story in either timeline, with the carry that would have brought it under each list.
pub data Row { story: read Story, outcome: Outcome, current: Carry?, suggested: Carry? }

pub fn rows(
  stories: [Story],
  current: Set<Text>,
  suggested: Set<Text>,
  start: Moment,
) -> List<Row> {
  from stories

  var found = List<Row>()
  for story in stories {
    (before, after) = (story.first_carry(current), story.first_carry(suggested))
    outcome = replay.outcome(before?.at, after?.at, start) else continue
    found.push(Row { story, outcome, current: before, suggested: after })
  }

  found
}
