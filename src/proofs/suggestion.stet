// Shows that a lineup's running totals, and the bids that are worked out from them, agree with the
// stories themselves.
part of suggestion

spec fn Lineup.is_up_to_date(self, among: Candidates) -> Bool {
  are_earned(@points, among.stories, names_of(@picks), among.period.start)
    and every day in 0..day_count { @posts[day] == among.posts_on(day, names_of(@picks)) }
}

spec fn are_earned(points: [Points], stories: [Story], list: [Text], start: Moment) -> Bool {
  points.size == stories.size
    and every i, story in stories { points[i] == coverage.earned(story, list, start) }
}

spec fn fits(candidate: Candidate, posts: DailyPosts, daily_limit: Int) -> Bool {
  every day in 0..day_count {
    candidate.posts[day] == 0 or posts[day] + candidate.posts[day] <= daily_limit
  }
}

spec fn new_coverage(offers: [Offer], points: [Points]) -> Int {
  offers.sum(offer => max(offer.points - (points.get(offer.story) else 0), 0))
}

spec fn Bid.standing(self) -> Standing {
  Standing { account: @account, gain: @gain, posts: @posts }
}

spec fn Lineup.standing_of(self, account: Text, candidate: Candidate) -> Standing {
  Standing { account, gain: new_coverage(candidate.offers, @points), posts: candidate.posts.sum() }
}

spec fn best_offer(offers: [Offer], story: Int) -> Int {
  claim if every offer in offers { offer.story != story } { result == 0 }

  last = offers.last() else return 0
  earlier = best_offer(offers[..offers.size - 1], story)
  if last.story == story { max(earlier, last.points) } else { earlier }
}

proof fn empty_list_earns_nothing(stories: [Story], start: Moment) {
  claim every story in stories { coverage.earned(story, [], start) == 0 }
}

proof fn earns_the_better(story: Story, list: [Text], account: Text, start: Moment) {
  claim coverage.earned(story, list + [account], start)
    == max(coverage.earned(story, list, start), coverage.earned(story, [account], start))
}

proof fn best_offer_is_earned(account: Text, offers: [Offer], stories: [Story], start: Moment) {
  require candidates.are_offers_of(account, offers, stories, start)
  decreases stories.size

  claim every i, story in stories {
    best_offer(offers, i) == coverage.earned(story, [account], start)
  }

  if not stories.is_empty() {
    last = stories.size - 1
    earlier = if offers.last()?.story == last { offers[..offers.size - 1] } else { offers }
    best_offer_is_earned(account, earlier, stories[..last], start)
  }
}

proof fn raised_is_earned(
  account: Text,
  offers: [Offer],
  stories: [Story],
  list: [Text],
  start: Moment,
) {
  require candidates.are_offers_of(account, offers, stories, start)

  claim every i, story in stories {
    coverage.earned(story, list + [account], start)
      == max(coverage.earned(story, list, start), best_offer(offers, i))
  }

  best_offer_is_earned(account, offers, stories, start)
}

proof fn gain_is_new_coverage(
  account: Text,
  offers: [Offer],
  points: [Points],
  stories: [Story],
  list: [Text],
  start: Moment,
) {
  require candidates.are_offers_of(account, offers, stories, start)
  require stories.size <= points.size
  require every i, story in stories { points[i] == coverage.earned(story, list, start) }
  decreases stories.size

  claim new_coverage(offers, points)
    == coverage.coverage_of(stories, list + [account], start)
      - coverage.coverage_of(stories, list, start)

  if not stories.is_empty() {
    last = stories.size - 1
    earlier = if offers.last()?.story == last { offers[..offers.size - 1] } else { offers }
    gain_is_new_coverage(account, earlier, points, stories[..last], list, start)
    earns_the_better(stories[last], list, account, start)
  }
}

spec fn has_accurate_bid(lineup: Lineup, account: Text, among: Candidates, wishes: Wishes) -> Bool {
  list = names_of(lineup.picks)
  candidate = among.by_account.get(account) else return not may_add(account, list, among, wishes)
  gain = new_coverage(candidate.offers, lineup.points)
  gain == gain_by(account, list, among)
    and candidate.posts.sum() == post_count(account, among)
    and may_add(account, list, among, wishes)
      == (not wishes.rules_out(account)
        and gain > 0
        and fits(candidate, lineup.posts, wishes.daily_limit))
}

proof fn bid_is_accurate(lineup: Lineup, account: Text, among: Candidates, wishes: Wishes) {
  require lineup.is_up_to_date(among)

  claim has_accurate_bid(lineup, account, among, wishes)

  offers = candidates.offers_of(among.by_account, account)
  gain_is_new_coverage(
    account,
    offers,
    lineup.points,
    among.stories,
    names_of(lineup.picks),
    among.period.start,
  )
}

proof fn gains_add_up(picks: [Pick], among: Candidates) {
  require every i, pick in picks { is_accurate(pick, names_of(picks)[..i], among) }
  decreases picks.size

  claim picks.sum(pick => pick.gain)
    == coverage.coverage_of(among.stories, names_of(picks), among.period.start)

  if picks.last() is some(last) {
    earlier = picks[..picks.size - 1]
    prove names_of(picks) == names_of(earlier) + [last.account]
    gains_add_up(earlier, among)
  }
}

proof fn gainer_is_new(account: Text, list: [Text], among: Candidates) {
  claim if gain_by(account, list, among) > 0 { not list.has(account) }

  if list.has(account) {
    coverage.only_members_matter(among.stories, list, list + [account], among.period.start)
  }
}

proof fn best_is_new(account: Text, list: [Text], among: Candidates, wishes: Wishes) {
  require is_best_next(account, list, among, wishes)

  claim not list.has(account)

  gainer_is_new(account, list, among)
}

proof fn repeats_gain_nothing(pick: Pick, earlier: [Text], among: Candidates) {
  require is_accurate(pick, earlier, among)

  claim if replay.only_repeats_reader(pick.account, among.stories) { pick.gain == 0 }
}
