// Turns a period's stories into what each account offers a reader, and what it costs them.
import ./coverage { Points }
import ./period { day_count, Period }
import ./replay { Story }

// The posts and reposts on each day of the period, on any topic.
pub type DailyPosts = [Size; day_count]

// What a story would earn if it came from this account. `story` is its position in the period's.
pub data Offer { story: Size, points: Points }

pub data Candidate { posts: DailyPosts = [0; day_count], offers: List<Offer> = [] }

// Returns a candidate for each account that posted during the period, by name.
pub fn gather(stories: [Story], period: Period) -> Map<Text, Candidate> {
  var candidates = Map<Text, Candidate>()
  for position, story in stories {
    scored_from = coverage.scored_from(story, period.start)
    for carry in story.carries {
      day = period.day_of(carry.at) else continue
      edit candidate = candidates.get_or_insert(carry.account, Candidate {})
      candidate.posts[day] += 1
      if scored_from is some(broke) {
        points = coverage.points_after(carry.at - broke)
        candidate.offers.push(Offer { story: position, points })
      }
    }
  }

  candidates
}
