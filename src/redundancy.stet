// What a reader would have missed by dropping just one account from their list.
import json { Json }
import ./replay { Carry, Story }

// The last three are counts of stories. `on_topic` is how many of the lost and delayed are on the
// reader's topics.
pub data Verdict {
  account: Text,
  pinned: Bool,
  redundant: Bool,
  lost: Int,
  delayed: Int,
  on_topic: Int,
}

pub Verdict is Json

// Returns a verdict on each account on the list, in its order.
pub fn verdicts(
  stories: [Story],
  list: Set<Text>,
  pinned: Set<Text>,
  start: Moment,
) -> List<Verdict> {
  claim result.map(verdict => verdict.account) == list.keys()
  claim every verdict in result { verdict.pinned == pinned.has(verdict.account) }

  claim every verdict in result { verdict.is_accurate(stories, list, start) }

  // Whatever a redundant account carried in the period, the reader had from before it or had found
  // by then, or another account on the list carried in the period too, and no later.
  claim every verdict in result {
    if verdict.redundant {
      every story in stories { is_covered_without(verdict.account, story, list, start) }
    }
  }

  // Repeating the reader's own finds keeps nobody on the list, and no find is ever lost.
  claim every verdict in result {
    if replay.only_repeats_reader(verdict.account, stories) { verdict.redundant }
  }

  claim every verdict in result { verdict.lost <= stories.count(story => story.find is none) }

  by_account = losses(stories, list, start)
  list.keys().map(account => {
    loss = by_account.get(account) else Loss {}
    Loss { lost, delayed, on_topic } = loss
    redundant = lost == 0 and delayed == 0
    Verdict { account, pinned: pinned.has(account), redundant, lost, delayed, on_topic }
  })
}

data Loss { lost: Int = 0, delayed: Int = 0, on_topic: Int = 0 }

// Returns what dropping each account alone would have cost. An account is left out if that's
// nothing.
fn losses(stories: [Story], list: Set<Text>, start: Moment) -> Map<Text, Loss> {
  claim every account: Text {
    is_loss_of(account, result.get(account) else Loss {}, stories, list, start)
  }

  var by_account = Map<Text, Loss>()
  for done, story in stories {
    invariant every account: Text {
      is_loss_of(account, by_account.get(account) else Loss {}, stories[..done], list, start)
    }

    (account, is_lost) = sole_source(story, list, start) else continue
    edit loss = by_account.get_or_insert(account, Loss {})
    if is_lost { loss.lost += 1 } else { loss.delayed += 1 }
    if story.is_on_topic { loss.on_topic += 1 }
  }

  by_account
}

// Returns the account without which the story would have been lost or delayed, and whether it would
// have been lost. Only the first to carry it can be that account.
fn sole_source(story: Story, list: Set<Text>, start: Moment) -> (Text, Bool)? {
  claim every account: Text {
    (result == (account, true)) == is_lost_without(account, story, list, start)
      and (result == (account, false)) == is_delayed_without(account, story, list, start)
  }

  first = try story.first_carry(list, start)
  runner_up = story.arrival(list, start, dropped: first.account)
  match try replay.outcome(first.at, runner_up?.at) {
    :never => (first.account, true)
    :later => (first.account, false)
    :earlier | :new | :same => none
  }
}

spec fn is_covered_without(account: Str, story: Story, list: Set<Text>, start: Moment) -> Bool {
  story.had_arrived or every carry in story.carries {
    if carry.account == account and carry.at >= start and replay.precedes(carry, story.find) {
      any other in story.carries {
        other.account != account and list.has(other.account) and start <= other.at <= carry.at
      }
    }
  }
}

// An account is redundant exactly when no story is lost or delayed, and the counts are exact.
pub spec fn Verdict.is_accurate(self, stories: [Story], list: Set<Text>, start: Moment) -> Bool {
  loss = Loss { lost: @lost, delayed: @delayed, on_topic: @on_topic }
  is_loss_of(@account, loss, stories, list, start) and @redundant == (@lost == 0 and @delayed == 0)
}

spec fn is_loss_of(
  account: Str,
  loss: Loss,
  stories: [Story],
  list: Set<Text>,
  start: Moment,
) -> Bool {
  loss.lost == stories.count(story => is_lost_without(account, story, list, start))
    and loss.delayed == stories.count(story => is_delayed_without(account, story, list, start))
    and loss.on_topic == stories.count(story => {
      story.is_on_topic
        and (is_lost_without(account, story, list, start)
          or is_delayed_without(account, story, list, start))
    })
}

spec fn is_lost_without(account: Str, story: Story, list: Set<Text>, start: Moment) -> Bool {
  was_alone_first(account, story, list, start) and not comes_without(account, story, list, start)
}

spec fn is_delayed_without(account: Str, story: Story, list: Set<Text>, start: Moment) -> Bool {
  was_alone_first(account, story, list, start) and comes_without(account, story, list, start)
}

spec fn comes_without(account: Str, story: Story, list: Set<Text>, start: Moment) -> Bool {
  story.find is not none or any other in story.carries {
    other.account != account and story.can_come_by(other, list, start)
  }
}

spec fn was_alone_first(account: Str, story: Story, list: Set<Text>, start: Moment) -> Bool {
  any carry in story.carries {
    carry.account == account
      and story.can_come_by(carry, list, start)
      and every other in story.carries {
        if other.account != account and story.can_come_by(other, list, start) {
          other.at > carry.at
        }
      }
  }
}
