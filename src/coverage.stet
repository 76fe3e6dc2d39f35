// How much a list of accounts is worth to a reader, in points.
import ./replay { Carry, Story }

pub const full_points = 1_000
pub type Points = Int where 0 <= it <= full_points

// A story that comes this late is worth half.
const half_delay = 6h

// What a story is worth if it comes this long after anyone first posted it.
pub fn points_after(delay: Duration) -> Points {
  require delay >= 0s

  full_points * half_delay.ms() / (half_delay.ms() + delay.ms())
}

pub proof fn sooner_is_never_worth_less(sooner: Duration, later: Duration) {
  require 0s <= sooner <= later

  claim points_after(sooner) >= points_after(later)
}

// Returns when the story was first posted, or none if it earns no points. Those that do are on
// topic and new, which means that nobody had posted them before the period.
pub fn scored_from(story: Story, start: Moment) -> Moment? {
  claim (result is not none)
    == (story.is_on_topic
      and not story.carries.is_empty()
      and every carry in story.carries { carry.at >= start })
  claim if result is some(broke) {
    (any carry in story.carries { carry.at == broke })
      and every carry in story.carries { carry.at >= broke }
  }

  first = try story.carries.min_by(carry => carry.at)
  if story.is_on_topic and first.at >= start { first.at } else { none }
}

fn story_points(story: Story, list: Set<Text>, start: Moment) -> Points {
  // The points are those of one carry on the list, and it's the earliest.
  claim every carry in story.carries {
    if is_first_on(list, story, carry) and scored_from(story, start) is some(broke) {
      result == points_after(carry.at - broke)
    }
  }

  claim if result > 0 {
    scored_from(story, start) is not none and any carry in story.carries { list.has(carry.account) }
  }

  broke = scored_from(story, start) else return 0
  first = story.first_carry(list) else return 0
  points_after(first.at - broke)
}

spec fn is_first_on(list: Set<Text>, story: Story, carry: Carry) -> Bool {
  list.has(carry.account) and every other in story.carries {
    if list.has(other.account) { other.at >= carry.at }
  }
}

pub fn total(stories: [Story], list: Set<Text>, start: Moment) -> Int {
  // However many accounts repeat a story, it can't count for more than one.
  claim result <= full_points * stories.size

  stories.sum(story => story_points(story, list, start))
}
