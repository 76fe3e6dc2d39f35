// How much a list of accounts is worth to a reader, in points.
import ./replay { Carry, Story }

pub const full_points = 1_000
pub type Points = Int where 0 <= it <= full_points

// A story that comes this late is worth half.
const half_delay = 6h

// What a story is worth if it comes this long after anyone first posted it.
pub fn points_after(delay: Duration) -> Points {
  require delay >= 0s

  claim result == worth(delay)

  full_points * half_delay.ms() / (half_delay.ms() + delay.ms())
}

// This is README.md's formula, with its numbers written out so that the code's can't change it.
pub spec fn worth(delay: Duration) -> Int {
  opaque

  claim 0 <= result <= 1_000

  1_000 * 21_600_000 / (21_600_000 + max(delay.ms(), 0))
}

pub proof fn sooner_is_never_worth_less(sooner: Duration, later: Duration) {
  require sooner <= later

  claim worth(sooner) >= worth(later)
}

// Returns when the story was first posted, or none if it earns no points. Those that do are on
// topic and new, which means that nobody had posted them before the period. Those who did may have
// left since, so the reader's own timeline counts too.
pub fn scored_from(story: Story, start: Moment) -> Moment? {
  claim (result is not none)
    == (story.is_on_topic
      and not story.had_arrived
      and not story.carries.is_empty()
      and every carry in story.carries { carry.at >= start })
  claim if result is some(broke) {
    (any carry in story.carries { carry.at == broke })
      and every carry in story.carries { carry.at >= broke }
  }

  first = try story.carries.min_by(carry => carry.at)
  if story.is_on_topic and not story.had_arrived and first.at >= start { first.at } else { none }
}

// What a story earns under a list. The claims about totals and suggestions are all in its terms.
pub spec fn earned(story: Story, list: [Text], start: Moment) -> Int {
  broke = scored_from(story, start) else return 0
  best_worth(story.carries, list, broke, story.find)
}

// Whether the carry is on the list, and wasn't too late to earn anything.
pub spec fn counts(carry: Carry, list: [Text], find: Carry?) -> Bool {
  list.has(carry.account) and replay.precedes(carry, find)
}

pub spec fn best_worth(carries: [Carry], list: [Text], broke: Moment, find: Carry?) -> Int {
  claim 0 <= result <= 1_000
  claim every carry in carries {
    if counts(carry, list, find) { worth(carry.at - broke) <= result }
  }

  claim result == 0 or any carry in carries {
    counts(carry, list, find) and worth(carry.at - broke) == result
  }

  last = carries.last() else return 0
  earlier = best_worth(carries[..carries.size - 1], list, broke, find)
  if counts(last, list, find) { max(earlier, worth(last.at - broke)) } else { earlier }
}

// However many accounts on a list carry a story, it earns what the earliest one's carry is worth,
// unless the reader had found it by then.
pub proof fn counts_once_at_the_earliest(story: Story, list: [Text], start: Moment, first: Carry) {
  require story.carries.has(first) and list.has(first.account)
  require every other in story.carries {
    if list.has(other.account) { other.at >= first.at }
  }

  claim earned(story, list, start)
    == if scored_from(story, start) is some(broke) and replay.precedes(first, story.find) {
      worth(first.at - broke)
    } else {
      0
    }

  if scored_from(story, start) is some(broke) {
    // The best carry is the earliest.
    prove every other in story.carries {
      if list.has(other.account) { worth(other.at - broke) <= worth(first.at - broke) }
    } by {
      // A later one is never worth more.
      sooner_is_never_worth_less(first.at - broke, other.at - broke)
    }
  }
}

pub spec fn coverage_of(stories: [Story], list: [Text], start: Moment) -> Int {
  stories.sum(story => earned(story, list, start))
}

// A list's order and its repeats make no difference.
pub proof fn only_members_matter(stories: [Story], list: [Text], other: [Text], start: Moment) {
  require every account: Text { list.has(account) == other.has(account) }

  claim coverage_of(stories, list, start) == coverage_of(stories, other, start)
}

fn story_points(story: Story, list: Set<Text>, start: Moment) -> Points {
  claim result == earned(story, list.keys(), start)

  broke = scored_from(story, start) else return 0
  first = story.first_carry(list, start) else return 0
  proof counts_once_at_the_earliest(story, list.keys(), start, first)
  points_after(first.at - broke)
}

pub fn total(stories: [Story], list: Set<Text>, start: Moment) -> Int {
  claim result == coverage_of(stories, list.keys(), start)

  // However many accounts repeat a story, it can't count for more than one.
  claim result <= full_points * stories.size

  stories.sum(story => story_points(story, list, start))
}
