// Replays a period's stories under a follow list, as if the reader had followed it all along.
// Accounts are known by their names here.
import json { Json }

// An account posted or reposted a story.
pub data Carry { account: Text, at: Moment }

// A story that was carried during the period. `carries` are in no order, and include any from
// before the period, since a story that had already arrived can't arrive again.
pub data Story { id: Text, is_on_topic: Bool, carries: List<Carry> }

pub spec fn Story.ends_by(self, end: Moment) -> Bool {
  every carry in @carries { carry.at <= end }
}

// Returns the carry that would have brought the story first, if `dropped` were left off the list.
pub fn Story.first_carry(self, list: Set<Text>, dropped: Str? = none) -> read Carry? {
  claim if result is some(first) {
    @carries.has(first) and is_kept(list, dropped, first.account)
  }

  claim every carry in @carries {
    if is_kept(list, dropped, carry.account) { result is some(first) and first.at <= carry.at }
  }

  var earliest: Size? = none
  for index, carry in @carries {
    if carry.account == dropped or not list.has(carry.account) { continue }
    if earliest is some(best) and @carries[best].at <= carry.at { continue }
    earliest = index
  }

  @carries[try earliest]
}

spec fn is_kept(list: Set<Text>, dropped: Str?, account: Str) -> Bool {
  list.has(account) and account != dropped
}

// How a story would have come if the reader had changed their list.
pub type Outcome = earlier | later | never | new | same

pub Outcome is Json

// Compares when a story arrives before and after a change of list. Returns none if it's in neither
// timeline for the period.
pub fn outcome(before: Moment?, after: Moment?, start: Moment) -> Outcome? {
  claim (result is not none)
    == ((before is some(b) and b >= start) or (after is some(a) and a >= start))
  claim if result is some(found) {
    match found {
      :earlier => before is some(b) and after is some(a) and a < b
      :later => before is some(b) and after is some(a) and a > b
      :never => before is not none and after is none
      :new => before is none and after is not none
      :same => before == after
    }
  }

  match (before, after) {
    (some(was), none) if was >= start => :never
    (none, some(now)) if now >= start => :new
    (some(was), some(now)) if max(was, now) >= start => if now < was {
      :earlier
    } else if now > was {
      :later
    } else {
      :same
    }
    else => none
  }
}
