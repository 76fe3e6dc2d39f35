// Ranks the accounts that a reader could add to a list of their own. Each is judged alone against
// that list, whether or not it fits the daily limit.
part of suggestion

// `days_over` is for the list with this account on it.
pub data Addition { account: Text, gain: Int, posts: Int, days_over: Int }

pub Addition is Json

// Returns the best `count` that would add some coverage, or all of them if there are fewer.
pub fn best_additions(
  list: [Text],
  among: Candidates,
  wishes: Wishes,
  count: Size,
) -> List<Addition> {
  claim are_best_additions(result, list, among, wishes, count)

  bids = ranked_bids(list, among, wishes)
  var additions = List<Addition>()
  for done, bid in bids.first_items(count) {
    invariant additions.size == done and every i, addition in additions {
      addition.account == bids[i].account and is_addition_to(list, addition, among, wishes)
    }

    account = Text(bid.account)
    proof gainer_is_new(account, list, among)
    days_over = among.days_over(list + [account], wishes.daily_limit)
    additions.push(Addition { account, gain: bid.gain, posts: bid.posts, days_over })
  }

  additions
}

// Returns a bid for each account that would add some coverage, best first.
fn ranked_bids(list: [Text], among: Candidates, wishes: Wishes) -> List<Bid> {
  from among

  claim every bid in result {
    would_add(bid.account, list, among, wishes)
      and bid.standing() == standing_of(bid.account, list, among)
  }

  claim every rival: Text {
    if would_add(rival, list, among, wishes) {
      any bid in result { bid.account == rival }
    }
  }

  claim every i in 0..result.size {
    every j in 0..i {
      result[j].account != result[i].account
        and is_no_worse(result[j].standing(), result[i].standing(), wishes.followed)
    }
  }

  lineup = Lineup.of(list, among)
  prove every account: Text { has_accurate_bid(lineup, account, among, wishes) } by {
    bid_is_accurate(lineup, account, among, wishes)
  }

  var bids = lineup.bids(among.by_account, wishes)
  proof bids_can_be_sorted(bids, wishes.followed)
  bids.sort_with((one, other) => one.beats(other))
  bids
}

// Returns every account's bid, whether or not it fits.
fn Lineup.bids(self, candidates: Map<Text, Candidate>, wishes: Wishes) -> List<Bid> {
  from candidates

  claim every bid in result { @is_bid_of(bid, candidates, wishes) }
  claim result.all_distinct(bid => bid.account)
  claim every name, rival in candidates {
    if not wishes.rules_out(name) and new_coverage(rival.offers, @points) > 0 {
      any bid in result { bid.account == name }
    }
  }

  var bids = List<Bid>()
  for account, candidate in candidates {
    invariant every bid in bids {
      @is_bid_of(bid, candidates, wishes) and not _rest.has(bid.account)
    }

    bids.push(@bid_from(account, candidate, wishes) else continue)
  }

  bids
}

spec fn Lineup.is_bid_of(self, bid: Bid, candidates: Map<Text, Candidate>, wishes: Wishes) -> Bool {
  candidates.get(bid.account) is some(candidate)
    and bid.standing() == @standing_of(bid.account, candidate)
    and not wishes.rules_out(bid.account)
    and bid.gain > 0
    and bid.posts >= 0
    and bid.is_followed == wishes.followed.has(bid.account)
}

proof fn bids_can_be_sorted(bids: [Bid], followed: Set<Text>) {
  require every bid in bids {
    bid.gain > 0 and bid.posts >= 0 and bid.is_followed == followed.has(bid.account)
  }

  claim is_strict_weak_order(bids, (one, other) => one.beats(other))
}

// The rest says what the claim on `best_additions` means, in the same terms as those on `suggest`.

pub spec fn are_best_additions(
  additions: [Addition],
  list: [Text],
  among: Candidates,
  wishes: Wishes,
  count: Int,
) -> Bool {
  are_accurate = every addition in additions { is_addition_to(list, addition, among, wishes) }
  are_ranked = every i in 0..additions.size {
    every j in 0..i {
      outranks(additions[j].account, additions[i].account, list, among, wishes)
    }
  }

  // An account is left out only if the list is full of better ones.
  misses_none = every rival: Text {
    if would_add(rival, list, among, wishes) and not additions.any(it => it.account == rival) {
      additions.size == count
        and every addition in additions { outranks(addition.account, rival, list, among, wishes) }
    }
  }

  additions.size <= count and are_accurate and are_ranked and misses_none
}

spec fn would_add(account: Text, list: [Text], among: Candidates, wishes: Wishes) -> Bool {
  account != wishes.reader
    and not wishes.passed_over.has(account)
    and gain_by(account, list, among) > 0
}

spec fn is_addition_to(
  list: [Text],
  addition: Addition,
  among: Candidates,
  wishes: Wishes,
) -> Bool {
  would_add(addition.account, list, among, wishes)
    and not list.has(addition.account)
    and addition.gain == gain_by(addition.account, list, among)
    and addition.posts == post_count(addition.account, among)
    and addition.days_over == among.count_days_over(list + [addition.account], wishes.daily_limit)
}

spec fn outranks(one: Text, rival: Text, list: [Text], among: Candidates, wishes: Wishes) -> Bool {
  one != rival
    and is_no_worse(standing_of(one, list, among), standing_of(rival, list, among), wishes.followed)
}
