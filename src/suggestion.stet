// Builds a suggested follow list. It starts from the pinned accounts, and then repeatedly adds the
// account with the most new coverage per post, among those that fit the daily limit.
import ./candidates { Candidate, Candidates, DailyPosts }
import ./coverage { Points }
import ./period { day_count }

pub data Wishes {
  reader: Text,  // Their own account is never suggested.
  pinned: List<Text>,
  followed: Set<Text>,  // These win ties, so that a reader isn't told to switch for nothing.
  daily_limit: Int,
  max_accounts: Int,
}

// `gain` is the coverage that the account added to those before it on the list.
pub data Pick { account: Text, gain: Int, posts: DailyPosts }

// The list so far, with the posts that it sends each day and the points that it earns for each
// story.
type Draft { picks: List<Pick>, posts: DailyPosts, points: List<Points> }
  claim every day in 0..day_count { @posts[day] == posts_on(day, @picks) }

spec fn posts_on(day: Int, picks: [Pick]) -> Int { picks.sum(pick => pick.posts.get(day) else 0) }

pub fn suggest(among: Candidates, wishes: Wishes) -> List<Pick> {
  // The list starts with every pinned account, whatever they post.
  claim result.size >= wishes.pinned.size
    and every i, account in wishes.pinned { result[i].account == account }

  // A day is over the limit only by the pinned accounts' own posts.
  claim every day in 0..day_count {
    posts_on(day, result) <= max(wishes.daily_limit, posts_on(day, result[..wishes.pinned.size]))
  }

  // Each account is charged for all of its posts.
  claim every pick in result {
    if among.by_account.get(pick.account) is some(candidate) { pick.posts == candidate.posts }
  }

  candidates = among.by_account
  var draft = Draft { picks: [], posts: [0; day_count], points: List.filled(among.stories.size, 0) }
  for account in wishes.pinned {
    draft.add(account, candidates.get(account) else Candidate {})
  }

  while draft.picks.size < wishes.max_accounts {
    best = draft.best_bid(candidates, wishes) else break
    draft.add(best.account, candidates[best.account])
  }

  draft.picks
}

fn Draft.add(edit self, account: Str, candidate: Candidate) {
  @picks.push(Pick { account, gain: @gain_from(candidate), posts: candidate.posts })
  for day in 0..day_count { @posts[day] += candidate.posts[day] }
  for offer in candidate.offers {
    @points[offer.story] = max(@points[offer.story], offer.points)
  }
}

// A story that's already covered adds only what it gains by coming sooner. So an account that's on
// the list has nothing more to add.
fn Draft.gain_from(self, candidate: Candidate) -> Int {
  claim result == new_coverage(candidate, @points) >= 0

  candidate.offers.sum(offer => max(offer.points - @points[offer.story], 0))
}

// A day that the pinned accounts have overfilled doesn't rule out an account that was quiet then.
fn Draft.has_room_for(self, candidate: Candidate, daily_limit: Int) -> Bool {
  claim result == fits(candidate, @posts, daily_limit)

  for day, posts in candidate.posts {
    if posts > 0 and @posts[day] + posts > daily_limit { return false }
  }

  true
}

data Bid { account: Str, gain: Int, posts: Int, is_followed: Bool }

// Returns none if no account that fits would add anything.
fn Draft.best_bid(self, candidates: Map<Text, Candidate>, wishes: Wishes) -> Bid? {
  from candidates

  // The winner fits, and adds what it says.
  claim if result is some(winner) {
    candidates.get(winner.account) is some(candidate)
      and winner.account != wishes.reader
      and fits(candidate, @posts, wishes.daily_limit)
      and winner.gain == new_coverage(candidate, @points) > 0
      and winner.posts == candidate.posts.sum()
  }

  // No account that fits adds more per post.
  claim every name, rival in candidates {
    if name != wishes.reader
        and fits(rival, @posts, wishes.daily_limit)
        and new_coverage(rival, @points) > 0 {
      result is some(winner)
        and is_no_worse(winner.gain, winner.posts, new_coverage(rival, @points), rival.posts.sum())
    }
  }

  var best: Bid? = none
  for account, candidate in candidates {
    invariant if best is some(leader) { leader.gain > 0 and leader.posts >= 0 }
    invariant every name, rival in candidates {
      if not _rest.has(name)
          and name != wishes.reader
          and fits(rival, @posts, wishes.daily_limit)
          and new_coverage(rival, @points) > 0 {
        best is some(leader)
          and is_no_worse(
            leader.gain,
            leader.posts,
            new_coverage(rival, @points),
            rival.posts.sum(),
          )
      }
    }

    if account == wishes.reader or not @has_room_for(candidate, wishes.daily_limit) { continue }
    gain = @gain_from(candidate)
    if gain == 0 { continue }

    is_followed = wishes.followed.has(account)
    bid = Bid { account, gain, posts: candidate.posts.sum(), is_followed }
    if best is some(leader) and not bid.beats(leader) { continue }
    best = bid
  }

  best
}

spec fn fits(candidate: Candidate, posts: DailyPosts, daily_limit: Int) -> Bool {
  every day in 0..day_count {
    candidate.posts[day] == 0 or posts[day] + candidate.posts[day] <= daily_limit
  }
}

spec fn new_coverage(candidate: Candidate, points: [Points]) -> Int {
  candidate.offers.sum(offer => max(offer.points - (points.get(offer.story) else 0), 0))
}

// Whether the first gain per post is at least the second.
spec fn is_no_worse(gain: Int, posts: Int, rival_gain: Int, rival_posts: Int) -> Bool {
  gain * rival_posts >= rival_gain * posts
}

// Gains per post are compared by cross-multiplying, so that nothing is rounded.
fn Bid.beats(self, other: Bid) -> Bool {
  (ours, theirs) = (@gain * other.posts, other.gain * @posts)
  if ours != theirs { return ours > theirs }
  if @gain != other.gain { return @gain > other.gain }
  if @is_followed != other.is_followed { return @is_followed }
  @account < other.account
}
