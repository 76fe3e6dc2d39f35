// Ranks the accounts that a reader could add to a list of their own. Each is judged alone against
// that list, whether or not it fits the daily limit.
part of suggestion

// `days_over` is for the list with this account on it.
pub data Addition { account: Text, gain: Int, posts: Int, days_over: Int }

pub Addition is Json

// Returns the best `count` that would add some coverage, or all of them if there are fewer.
pub fn best_additions(
  list: [Text],
  among: Candidates,
  wishes: Wishes,
  count: Size,
) -> List<Addition> {
  var bids = Lineup.of(list, among).bids(among.by_account, wishes)
  bids.sort_with((one, other) => one.beats(other))
  bids.first_items(count).map(bid => Addition {
    account: bid.account,
    gain: bid.gain,
    posts: bid.posts,
    days_over: among.days_over(list + [Text(bid.account)], wishes.daily_limit),
  })
}

// An account that's on the list gains nothing, and so makes no bid.
fn Lineup.bids(self, candidates: Map<Text, Candidate>, wishes: Wishes) -> List<Bid> {
  from candidates

  var bids = List<Bid>()
  for account, candidate in candidates {
    gain = @gain_from(candidate)
    if account == wishes.reader or gain == 0 { continue }

    is_followed = wishes.followed.has(account)
    bids.push(Bid { account, gain, posts: candidate.posts.sum(), is_followed })
  }

  bids
}
