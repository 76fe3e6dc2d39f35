// Replays a period's stories under a follow list, as if the reader had switched to it as the
// period started. Accounts are known by their names here.
import json { Json }

// An account posted or reposted a story.
pub data Carry { account: Text, at: Moment }

// A story that was carried during the period. `carries` are in no order, and include any from
// before the period, which show that it isn't new. They don't show that the reader got it: only
// `had_arrived` does, which is whether it was in their timeline when the period started.
//
// `find` is the reader's own post, if that's how the story first reached them, during the period.
pub data Story {
  id: Text,
  is_on_topic: Bool,
  had_arrived: Bool,
  find: Carry?,
  carries: List<Carry>,
}

// Whether the carry could have brought the story under this list. Following brings no earlier
// posts, and a story arrives only once.
pub spec fn Story.can_come_by(self, carry: Carry, list: Set<Text>, start: Moment) -> Bool {
  not @had_arrived and carry.at >= start and list.has(carry.account) and precedes(carry, @find)
}

// Whether the carry was strictly before the reader's own find, if there is one.
pub spec fn precedes(carry: Carry, find: Carry?) -> Bool {
  if find is some(own) { carry.at < own.at } else { true }
}

// Whether all that the account carried were the reader's finds, and never sooner than they did.
pub spec fn only_repeats_reader(account: Text, stories: [Story]) -> Bool {
  every story in stories {
    every carry in story.carries {
      if carry.account == account { story.find is some(own) and own.at <= carry.at }
    }
  }
}

pub fn Story.was_found_by(self, at: Moment) -> Bool { @find is some(own) and own.at <= at }

// Returns the carry by which the list would have brought the story during the period, if `dropped`
// were left off it. With none, the reader still has their own find.
pub fn Story.first_carry(
  self,
  list: Set<Text>,
  start: Moment,
  dropped: Str? = none,
) -> read Carry? {
  claim if result is some(first) {
    @carries.has(first) and @can_come_by(first, list, start) and first.account != dropped
  }

  claim every carry in @carries {
    if @can_come_by(carry, list, start) and carry.account != dropped {
      result is some(first) and first.at <= carry.at
    }
  }

  if @had_arrived { return none }

  var earliest: Size? = none
  for index, carry in @carries {
    if carry.at < start or carry.account == dropped or not list.has(carry.account) { continue }
    if @was_found_by(carry.at) { continue }
    if earliest is some(best) and @carries[best].at <= carry.at { continue }
    earliest = index
  }

  @carries[try earliest]
}

// Returns the post by which the story would have reached the reader during the period, whether it's
// from the list or their own.
pub fn Story.arrival(self, list: Set<Text>, start: Moment, dropped: Str? = none) -> read Carry? {
  @first_carry(list, start, dropped) else @find
}

// How a story would have come if the reader had changed their list.
pub type Outcome = earlier | later | never | new | same

pub Outcome is Json

// Compares when a story arrives before and after a change of list. Returns none if it's in neither
// timeline.
pub fn outcome(before: Moment?, after: Moment?) -> Outcome? {
  claim (result is none) == (before is none and after is none)
  claim if result is some(found) {
    match found {
      :earlier => before is some(b) and after is some(a) and a < b
      :later => before is some(b) and after is some(a) and a > b
      :never => before is not none and after is none
      :new => before is none and after is not none
      :same => before == after
    }
  }

  match (before, after) {
    (some(_), none) => :never
    (none, some(_)) => :new
    (some(was), some(now)) => if now < was { :earlier } else if now > was { :later } else { :same }
    (none, none) => none
  }
}
