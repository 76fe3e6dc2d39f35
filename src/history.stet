// Reads a period's stories out of the store, in the form that they're replayed in.
import server/members { Members }
import ./period { Period }
import ./replay { Carry, Story }
import ./state { State }
import ./topics { Topic }

// Returns every story that was carried during the period, newest first. A story has all the topics
// that anyone has posted it with, and with no topics wanted, every story is on topic.
pub fn stories(state: State, directory: Members, period: Period, wanted: [Topic]) -> List<Story> {
  claim every story in result { story.ends_by(period.end) }

  wanted_set = Set.of(wanted)
  var names = Map<Text, Text?>()
  story_ids(state, period).map(id => {
    var story = Story { id, is_on_topic: wanted.is_empty(), carries: [] }
    for row in state.posts.all().under(id) {
      (account, post) = (row.key().1, row.value())
      if post.at > period.end { continue }

      // A member's posts are deleted soon after they leave, but not at once.
      name = names.get_or_insert_by(account, () => directory.get(account)?.name) else continue
      story.carries.push(Carry { account: name, at: post.at })
      if post.topics.any(topic => wanted_set.has(topic)) { story.is_on_topic = true }
    }

    story
  })
}

fn story_ids(state: State, period: Period) -> List<Text> {
  var ids = Set<Text>()
  for row in state.posts.all_by(it => it.time).from(period.start).through(period.end) {
    ids.add(row.key().0)
  }

  ids.keys().sorted().reversed()
}
