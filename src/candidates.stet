// Turns a period's stories into what each account offers a reader, and what it costs them.
import ./coverage { Points }
import ./period { day_count, Period }
import ./replay { Carry, Story }

// The posts and reposts on each day of the period, on any topic.
pub type DailyPosts = [Size; day_count]

// What a story would earn if it came from this account. `story` is its position in the period's.
pub data Offer { story: Size, points: Points }

// `offers` are in the order of their stories, with one at most for each.
pub data Candidate { posts: DailyPosts = [0; day_count], offers: List<Offer> = [] }

// A candidate for each account that posted during the period, by name. An account that has none
// posted nothing and offers nothing.
pub type Candidates {
  pub readonly by_account: Map<Text, Candidate>,
  pub readonly stories: [Story],
  pub readonly period: Period,
}
  claim counts_posts(@by_account, @stories, @period)
  claim lists_offers(@by_account, @stories, @period.start)

pub fn gather(stories: [Story], period: Period) -> Candidates {
  from stories

  claim result.stories == stories and result.period == period

  var by_account = Map<Text, Candidate>()
  for position, story in stories {
    // The candidates agree with the stories so far.
    invariant counts_posts(by_account, stories[..position], period)
      and lists_offers(by_account, stories[..position], period.start)

    add_story(edit by_account, position, story, period)
  }

  Candidates { by_account, stories, period }
}

fn add_story(edit candidates: Map<Text, Candidate>, position: Size, story: Story, period: Period) {
  proved require every account: Text {
    every offer in offers_of(candidates, account) { offer.story < position }
  }

  claim every account: Text {
    every day in 0..day_count {
      counted(candidates, account, day)
        == counted(old candidates, account, day) + carried_on(day, account, story.carries, period)
    }
  }

  claim every account: Text {
    adds_offer(
      offers_of(old candidates, account),
      offers_of(candidates, account),
      position,
      coverage.earned(story, [account], period.start),
    )
  }

  scored_from = coverage.scored_from(story, period.start)
  for done, carry in story.carries {
    invariant every account: Text {
      every day in 0..day_count {
        counted(candidates, account, day)
          == counted(old candidates, account, day)
            + carried_on(day, account, story.carries[..done], period)
      }
    }

    invariant every account: Text {
      adds_offer(
        offers_of(old candidates, account),
        offers_of(candidates, account),
        position,
        if scored_from is some(broke) {
          coverage.best_worth(story.carries[..done], [account], broke, story.find)
        } else {
          0
        },
      )
    }

    day = period.day_of(carry.at) else continue
    edit candidate = candidates.get_or_insert(carry.account, Candidate {})
    candidate.posts[day] += 1
    if scored_from is some(broke) and not story.was_found_by(carry.at) {
      candidate.offer(position, coverage.points_after(carry.at - broke))
    }
  }
}

// Returns how many posts the list would have sent on each day.
pub fn Candidates.daily_posts(self, list: [Text]) -> [Int; day_count] {
  claim every day in 0..day_count { result[day] == @posts_on(day, list) }

  var posts = [0; day_count]
  for done, account in list {
    invariant every day in 0..day_count { posts[day] == @posts_on(day, list[..done]) }

    candidate = @by_account.get(account) else continue
    for day, count in candidate.posts { posts[day] += count }
  }

  posts
}

pub fn Candidates.days_over(self, list: [Text], daily_limit: Int) -> Int {
  claim result == @count_days_over(list, daily_limit)

  @daily_posts(list).count(posts => posts > daily_limit)
}

// The store lets an account carry a story only once, but it would count once even so.
fn Candidate.offer(edit self, story: Size, points: Points) {
  if edit @offers.last() is some(last) and last.story == story {
    last.points = max(last.points, points)
  } else {
    @offers.push(Offer { story, points })
  }
}

// Whether `after` is `before` with an offer of those points. An offer of 0 may be left out.
spec fn adds_offer(before: [Offer], after: [Offer], story: Int, points: Int) -> Bool {
  (after == before and points == 0)
    or (after.last() is some(last)
      and last.story == story
      and last.points == points
      and after[..after.size - 1] == before)
}

// Whether these offers are just what each story would earn from this account alone.
pub spec fn are_offers_of(account: Text, offers: [Offer], stories: [Story], start: Moment) -> Bool {
  claim if result {
    every offer in offers { offer.story < stories.size }
  }

  story = stories.last() else return offers.is_empty()
  (position, points) = (stories.size - 1, coverage.earned(story, [account], start))
  if offers.last() is some(last) and last.story == position {
    last.points == points
      and are_offers_of(account, offers[..offers.size - 1], stories[..position], start)
  } else {
    points == 0 and are_offers_of(account, offers, stories[..position], start)
  }
}

spec fn lists_offers(candidates: Map<Text, Candidate>, stories: [Story], start: Moment) -> Bool {
  every account: Text {
    are_offers_of(account, offers_of(candidates, account), stories, start)
  }
}

pub spec fn offers_of(candidates: Map<Text, Candidate>, account: Str) -> [Offer] {
  if candidates.get(account) is some(candidate) { candidate.offers } else { [] }
}

spec fn counts_posts(candidates: Map<Text, Candidate>, stories: [Story], period: Period) -> Bool {
  every account: Text {
    every day in 0..day_count {
      counted(candidates, account, day) == posts_by(account, day, stories, period)
    }
  }
}

spec fn counted(candidates: Map<Text, Candidate>, account: Str, day: Int) -> Int {
  if candidates.get(account) is some(candidate) { candidate.posts.get(day) else 0 } else { 0 }
}

// How many posts the list would have sent on that day of the period.
pub spec fn Candidates.posts_on(self, day: Int, list: [Text]) -> Int {
  list.sum(account => posts_by(account, day, @stories, @period))
}

pub spec fn Candidates.count_days_over(self, list: [Text], daily_limit: Int) -> Int {
  range_list(0, day_count).count(day => @posts_on(day, list) > daily_limit)
}

// How many times the account posted or reposted on that day of the period.
pub spec fn posts_by(account: Str, day: Int, stories: [Story], period: Period) -> Int {
  stories.sum(story => carried_on(day, account, story.carries, period))
}

spec fn carried_on(day: Int, account: Str, carries: [Carry], period: Period) -> Int {
  carries.count(carry => carry.account == account and period.is_on_day(carry.at, day))
}
