// What a reader would have missed by dropping just one account from their list.
import ./replay { Carry, Story }

// Counts of stories. `on_topic` is how many of the lost and delayed are on the reader's topics.
pub data Loss { lost: Int = 0, delayed: Int = 0, on_topic: Int = 0 }

// Returns what dropping each account alone would have cost. An account is left out if that's
// nothing, on any topic, and then it's redundant.
pub fn losses(stories: [Story], list: Set<Text>, start: Moment) -> Map<Text, Loss> {
  // Whatever a redundant account carried in the period, the list had already brought, or another
  // account on it brought at that same moment.
  claim every account: Text {
    if list.has(account) and not result.has(account) {
      every story in stories { is_covered_without(account, story, list, start) }
    }
  }

  // Any other account was alone in bringing some story first.
  claim every account: Text {
    if result.has(account) {
      any story in stories { was_alone_first(account, story, list) }
    }
  }

  var by_account = Map<Text, Loss>()
  for story in stories {
    (account, is_lost) = sole_source(story, list, start) else continue
    edit loss = by_account.get_or_insert(account, Loss {})
    if is_lost { loss.lost += 1 } else { loss.delayed += 1 }
    if story.is_on_topic { loss.on_topic += 1 }
  }

  by_account
}

// Returns the account without which the story would have been lost or delayed, and whether it would
// have been lost. Only the first to carry it can be that account.
fn sole_source(story: Story, list: Set<Text>, start: Moment) -> (Text, Bool)? {
  first = try story.first_carry(list)
  runner_up = story.first_carry(list, dropped: first.account)
  match try replay.outcome(first.at, runner_up?.at, start) {
    :never => (first.account, true)
    :later => (first.account, false)
    :earlier | :new | :same => none
  }
}

spec fn is_covered_without(account: Str, story: Story, list: Set<Text>, start: Moment) -> Bool {
  every carry in story.carries {
    if carry.account == account and carry.at >= start {
      any other in story.carries {
        list.has(other.account)
          and (other.at < carry.at or (other.at == carry.at and other.account != account))
      }
    }
  }
}

spec fn was_alone_first(account: Str, story: Story, list: Set<Text>) -> Bool {
  list.has(account) and any carry in story.carries {
    carry.account == account and every other in story.carries {
      if other.account != account and list.has(other.account) { other.at > carry.at }
    }
  }
}
