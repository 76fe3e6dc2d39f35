// Turns a period's stories into what each account offers a reader, and what it costs them.
import ./coverage { Points }
import ./period { day_count, Period }
import ./replay { Carry, Story }

// The posts and reposts on each day of the period, on any topic.
pub type DailyPosts = [Size; day_count]

// What a story would earn if it came from this account. `story` is its position in the period's.
pub data Offer { story: Size, points: Points }

pub data Candidate { posts: DailyPosts = [0; day_count], offers: List<Offer> = [] }

// Returns a candidate for each account that posted during the period, by name.
pub fn gather(stories: [Story], period: Period) -> Map<Text, Candidate> {
  claim every account: Text {
    every day in 0..day_count {
      counted(result, account, day) == posts_by(account, day, stories, period)
    }
  }

  var candidates = Map<Text, Candidate>()
  for position, story in stories {
    invariant every account: Text {
      every day in 0..day_count {
        counted(candidates, account, day) == posts_by(account, day, stories[..position], period)
      }
    }

    add_story(edit candidates, position, story, period)
  }

  candidates
}

fn add_story(edit candidates: Map<Text, Candidate>, position: Size, story: Story, period: Period) {
  claim every account: Text {
    every day in 0..day_count {
      counted(candidates, account, day)
        == counted(old candidates, account, day) + carried_on(day, account, story.carries, period)
    }
  }

  scored_from = coverage.scored_from(story, period.start)
  for done, carry in story.carries {
    invariant every account: Text {
      every day in 0..day_count {
        counted(candidates, account, day)
          == counted(old candidates, account, day)
            + carried_on(day, account, story.carries[..done], period)
      }
    }

    day = period.day_of(carry.at) else continue
    edit candidate = candidates.get_or_insert(carry.account, Candidate {})
    candidate.posts[day] += 1
    if scored_from is some(broke) {
      points = coverage.points_after(carry.at - broke)
      candidate.offers.push(Offer { story: position, points })
    }
  }
}

spec fn counted(candidates: Map<Text, Candidate>, account: Str, day: Int) -> Int {
  if candidates.get(account) is some(candidate) { candidate.posts.get(day) else 0 } else { 0 }
}

// How many times the account posted or reposted on that day of the period.
pub spec fn posts_by(account: Str, day: Int, stories: [Story], period: Period) -> Int {
  stories.sum(story => carried_on(day, account, story.carries, period))
}

spec fn carried_on(day: Int, account: Str, carries: [Carry], period: Period) -> Int {
  carries.count(carry => carry.account == account and period.is_on_day(carry.at, day))
}
