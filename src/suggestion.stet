// Builds a suggested follow list. It starts from the pinned accounts, and then repeatedly adds the
// account with the most new coverage per post, among those that fit the daily limit.
part additions, proofs/suggestion

import json { Json }
import ./candidates { Candidate, Candidates, DailyPosts, Offer }
import ./coverage { Points }
import ./period { day_count }
import ./replay { Story }

pub data Wishes {
  reader: Text,  // Their own account is never suggested.
  pinned: List<Text>,
  passed_over: Set<Text>,  // These are excluded, or have no room for the reader.
  followed: Set<Text>,     // These win ties, so that a reader isn't told to switch for nothing.
  daily_limit: Int,
  max_accounts: Int,
}

// Whether the account is never added to the reader's list, whatever it would bring.
fn Wishes.rules_out(self, account: Str) -> Bool { account == @reader or @passed_over.has(account) }

// `gain` is the coverage that the account added to those before it on the list.
pub data Pick { account: Text, gain: Int, posts: DailyPosts }

// The list so far, with the posts that it sends each day and the points that it earns for each
// story.
type Lineup { picks: List<Pick>, posts: DailyPosts, points: List<Points> }

pub fn suggest(among: Candidates, wishes: Wishes) -> List<Pick> {
  claim is_built_greedily(names_of(result), among, wishes)

  // Each account is shown with what it added to the list's coverage, and with all of its posts.
  claim every i, pick in result { is_accurate(pick, names_of(result)[..i], among) }

  // No account is added twice, and no story is counted in two accounts' gains.
  claim every i in wishes.pinned.size..result.size {
    not names_of(result)[..i].has(result[i].account)
  }

  claim result.sum(pick => pick.gain)
    == coverage.coverage_of(among.stories, names_of(result), among.period.start)

  // An account that's passed over is there only if the reader has pinned it.
  claim every account in names_of(result) {
    if wishes.passed_over.has(account) { wishes.pinned.has(account) }
  }

  // A day is over the limit only by the pinned accounts' own posts.
  claim every day in 0..day_count {
    among.posts_on(day, names_of(result))
      <= max(wishes.daily_limit, among.posts_on(day, wishes.pinned))
  }

  // An account gains nothing by repeating the reader's own finds.
  claim every pick in result {
    if replay.only_repeats_reader(pick.account, among.stories) { pick.gain == 0 }
  }

  var lineup = Lineup.of(wishes.pinned, among)
  while lineup.picks.size < wishes.max_accounts {
    spec list = names_of(lineup.picks)

    invariant lineup.is_up_to_date(among)
    invariant wishes.pinned.size <= list.size <= max(wishes.max_accounts, wishes.pinned.size)
      and list[..wishes.pinned.size] == wishes.pinned
    invariant every i, pick in lineup.picks { is_accurate(pick, list[..i], among) }
    invariant every i in wishes.pinned.size..list.size {
      is_best_next(list[i], list[..i], among, wishes)
    }

    invariant every day in 0..day_count {
      lineup.posts[day] <= max(wishes.daily_limit, among.posts_on(day, wishes.pinned))
    }

    lineup.add(lineup.next_account(among, wishes) else break, among)
  }

  proof gains_add_up(lineup.picks, among)
  prove every i in wishes.pinned.size..lineup.picks.size {
    not names_of(lineup.picks)[..i].has(lineup.picks[i].account)
  } by {
    best_is_new(lineup.picks[i].account, names_of(lineup.picks)[..i], among, wishes)
  }

  prove every i, pick in lineup.picks {
    if replay.only_repeats_reader(pick.account, among.stories) { pick.gain == 0 }
  } by {
    repeats_gain_nothing(pick, names_of(lineup.picks)[..i], among)
  }

  lineup.picks
}

fn Lineup.of(list: [Text], among: Candidates) -> Lineup {
  claim result.is_up_to_date(among) and names_of(result.picks) == list
  claim every i, pick in result.picks { is_accurate(pick, list[..i], among) }

  var lineup = Lineup {
    picks: [],
    posts: [0; day_count],
    points: List.filled(among.stories.size, 0),
  }

  proof empty_list_earns_nothing(among.stories, among.period.start)
  for account in list {
    invariant every i, pick in lineup.picks {
      is_accurate(pick, names_of(lineup.picks)[..i], among)
    }

    lineup.add(account, among)
  }

  lineup
}

fn Lineup.add(edit self, account: Text, among: Candidates) {
  proved require @is_up_to_date(among)

  claim @is_up_to_date(among)
  claim @picks.last() is some(pick)
    and @picks == old @picks + [pick]
    and pick.account == account
    and is_accurate(pick, names_of(old @picks), among)

  candidate = among.by_account.get(account) else Candidate {}
  spec list = names_of(@picks)
  proof gain_is_new_coverage(
    account, candidate.offers, @points, among.stories, list, among.period.start,
  )
  @picks.push(Pick { account, gain: @gain_from(candidate), posts: candidate.posts })
  prove names_of(@picks) == list + [account]
  for day in 0..day_count { @posts[day] += candidate.posts[day] }
  raise(edit @points, candidate.offers)
  proof raised_is_earned(account, candidate.offers, among.stories, list, among.period.start)
}

// Each story keeps the better of the points that it had and those that are offered.
fn raise(edit points: List<Points>, offers: [Offer]) {
  claim points.size == old points.size
  claim every story in 0..points.size {
    points[story] == max((old points)[story], best_offer(offers, story))
  }

  for offer in offers { points[offer.story] = max(points[offer.story], offer.points) }
}

fn Lineup.next_account(self, among: Candidates, wishes: Wishes) -> Text? {
  proved require @is_up_to_date(among)

  claim if result is some(account) {
    is_best_next(account, names_of(@picks), among, wishes)
  } else {
    is_complete(names_of(@picks), among, wishes)
  }

  claim if result is some(account) { may_add(account, names_of(@picks), among, wishes) }

  prove every account: Text { has_accurate_bid(self, account, among, wishes) } by {
    bid_is_accurate(self, account, among, wishes)
  }

  (try @best_bid(among.by_account, wishes)).account
}

// A story that's already covered adds only what it gains by coming sooner. So an account that's on
// the list has nothing more to add.
fn Lineup.gain_from(self, candidate: Candidate) -> Int {
  claim result == new_coverage(candidate.offers, @points) >= 0

  candidate.offers.sum(offer => max(offer.points - @points[offer.story], 0))
}

// A day that the pinned accounts have overfilled doesn't rule out an account that was quiet then.
fn Lineup.has_room_for(self, candidate: Candidate, daily_limit: Int) -> Bool {
  claim result == fits(candidate, @posts, daily_limit)

  for day, posts in candidate.posts {
    if posts > 0 and @posts[day] + posts > daily_limit { return false }
  }

  true
}

data Bid { account: Str, gain: Int, posts: Int, is_followed: Bool }

// Returns none if the account is ruled out or would add nothing, as one that's on the list
// wouldn't.
fn Lineup.bid_from(self, account: Str, candidate: Candidate, wishes: Wishes) -> Bid? {
  from account

  if wishes.rules_out(account) { return none }
  gain = @gain_from(candidate)
  if gain == 0 { return none }

  Bid { account, gain, posts: candidate.posts.sum(), is_followed: wishes.followed.has(account) }
}

// Returns none if no account that fits would add anything.
fn Lineup.best_bid(self, candidates: Map<Text, Candidate>, wishes: Wishes) -> Bid? {
  from candidates

  // The winner fits, and adds what it says.
  claim if result is some(winner) {
    candidates.get(winner.account) is some(candidate)
      and not wishes.rules_out(winner.account)
      and fits(candidate, @posts, wishes.daily_limit)
      and winner.gain == new_coverage(candidate.offers, @points) > 0
      and winner.posts == candidate.posts.sum()
  }

  // No account that fits ranks higher.
  claim every name, rival in candidates {
    if not wishes.rules_out(name)
        and fits(rival, @posts, wishes.daily_limit)
        and new_coverage(rival.offers, @points) > 0 {
      result is some(winner)
        and is_no_worse(winner.standing(), @standing_of(name, rival), wishes.followed)
    }
  }

  var best: Bid? = none
  for account, candidate in candidates {
    invariant if best is some(leader) {
      leader.gain > 0
        and leader.posts >= 0
        and leader.is_followed == wishes.followed.has(leader.account)
    }

    invariant every name, rival in candidates {
      if not _rest.has(name)
          and not wishes.rules_out(name)
          and fits(rival, @posts, wishes.daily_limit)
          and new_coverage(rival.offers, @points) > 0 {
        best is some(leader)
          and is_no_worse(leader.standing(), @standing_of(name, rival), wishes.followed)
      }
    }

    if not @has_room_for(candidate, wishes.daily_limit) { continue }
    bid = @bid_from(account, candidate, wishes) else continue
    if best is some(leader) and not bid.beats(leader) { continue }
    best = bid
  }

  best
}

// Gains per post are compared by cross-multiplying, so that nothing is rounded.
fn Bid.beats(self, other: Bid) -> Bool {
  (ours, theirs) = (i128(@gain) * other.posts, i128(other.gain) * @posts)
  if ours != theirs { return ours > theirs }
  if @gain != other.gain { return @gain > other.gain }
  if @is_followed != other.is_followed { return @is_followed }
  @account < other.account
}

// The rest says what the claims on `suggest` mean. It's worked out from the stories themselves, and
// uses none of the code above.

pub spec fn names_of(picks: [Pick]) -> [Text] { picks.map(pick => pick.account) }

pub spec fn is_built_greedily(list: [Text], among: Candidates, wishes: Wishes) -> Bool {
  // The list starts with every pinned account, whatever they post.
  wishes.pinned.is_prefix_of(list)
    // Each account after them was the best that could be added to those before it.
    and (every i in wishes.pinned.size..list.size {
      is_best_next(list[i], list[..i], among, wishes)
    })
    // It ends just when it's full, or no account that fits would add anything.
    and (list.size >= wishes.max_accounts or is_complete(list, among, wishes))
    and list.size <= max(wishes.max_accounts, wishes.pinned.size)
}

// What the list's coverage would gain by this account.
pub spec fn gain_by(account: Text, list: [Text], among: Candidates) -> Int {
  coverage.coverage_of(among.stories, list + [account], among.period.start)
    - coverage.coverage_of(among.stories, list, among.period.start)
}

spec fn post_count(account: Text, among: Candidates) -> Int {
  range_list(0, day_count).sum(day => among.posts_on(day, [account]))
}

spec fn may_add(account: Text, list: [Text], among: Candidates, wishes: Wishes) -> Bool {
  account != wishes.reader
    and not wishes.passed_over.has(account)
    and gain_by(account, list, among) > 0
    and every day in 0..day_count {
      among.posts_on(day, [account]) == 0
        or among.posts_on(day, list + [account]) <= wishes.daily_limit
    }
}

// Where an account stands in a round.
spec data Standing { account: Text, gain: Int, posts: Int }

spec fn standing_of(account: Text, list: [Text], among: Candidates) -> Standing {
  Standing { account, gain: gain_by(account, list, among), posts: post_count(account, among) }
}

// The most gain per post comes first, then the larger gain, a current follow and the first name.
spec fn is_no_worse(one: Standing, rival: Standing, followed: Set<Text>) -> Bool {
  lead = one.gain * rival.posts - rival.gain * one.posts
  (-lead, -one.gain, not followed.has(one.account), one.account)
    <= (0, -rival.gain, not followed.has(rival.account), rival.account)
}

pub spec fn is_best_next(account: Text, list: [Text], among: Candidates, wishes: Wishes) -> Bool {
  opaque
  may_add(account, list, among, wishes) and every rival: Text {
    if may_add(rival, list, among, wishes) {
      is_no_worse(
        standing_of(account, list, among),
        standing_of(rival, list, among),
        wishes.followed,
      )
    }
  }
}

pub spec fn is_complete(list: [Text], among: Candidates, wishes: Wishes) -> Bool {
  opaque
  every account: Text { not may_add(account, list, among, wishes) }
}

pub spec fn is_accurate(pick: Pick, earlier: [Text], among: Candidates) -> Bool {
  opaque
  pick.gain == gain_by(pick.account, earlier, among)
    and every day in 0..day_count { pick.posts[day] == among.posts_on(day, [pick.account]) }
}
