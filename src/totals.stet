// Sums up a follow list, so that a reply can set it beside another.
import json { Json }
import ./candidates { Candidates }
import ./coverage
import ./period { day_count }

// What a list would have sent. `stories` counts those that earn coverage.
pub data Totals { accounts: Int, posts: Int, busiest_day: Int, stories: Int, coverage: Int }

pub Totals is Json

pub fn of(list: [Text], among: Candidates) -> Totals {
  claim result.coverage == coverage.coverage_of(among.stories, list, among.period.start)
  claim every day in 0..day_count { among.posts_on(day, list) <= result.busiest_day }
  claim any day in 0..day_count { among.posts_on(day, list) == result.busiest_day }

  posts = among.daily_posts(list)
  var offered = Set<Size>()
  for account in list {
    candidate = among.by_account.get(account) else continue
    for offer in candidate.offers { offered.add(offer.story) }
  }

  accounts = Set.of(list)
  proof coverage.only_members_matter(among.stories, list, accounts.keys(), among.period.start)
  Totals {
    accounts: list.size,
    posts: posts.sum(),
    busiest_day: posts.max() else panic("a period has days"),
    stories: offered.size,
    coverage: coverage.total(among.stories, accounts, among.period.start),
  }
}
