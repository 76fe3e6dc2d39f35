// Reads a period's stories out of the store, in the form that they're replayed in.
import server/members { Members }
import ./access { Viewer }
import ./period { Period }
import ./replay { Carry, Story }
import ./state { Arrival, Post, State }
import ./topics { Topic }

// The stored posts, as one reader sees them in one period. A story has all the topics that anyone
// has posted it with, and with no topics wanted, every story is on topic. Whatever is dated ahead
// of the clock has already happened, so it counts as during the period.
pub data History {
  state: read State,
  directory: read Members,
  viewer: read Viewer,
  period: Period,
  wanted: Set<Topic>,
}

// Each account that has carried some stories, by its id, with its name unless it has left.
pub type Carriers = Map<Text, Text?>

// Every story that was carried during the period, newest first, and whoever has carried those.
pub data Carried { stories: List<Story>, carriers: Carriers }

pub fn History.carried(self) -> Carried {
  claim @has_stories(result.stories)
  claim every story in result.stories {
    every account: Text {
      if @state.posts.row((story.id, account)) is not none { result.carriers.has(account) }
    }
  }

  var stories = List<Story>(), carriers = Carriers()
  ids = @story_ids()
  for done, id in ids {
    invariant stories.size == done
      and every i, story in stories { story.id == ids[i] and @has_story(story) }

    // No carrier is ever dropped, so they're all there for each story so far.
    invariant every story in stories { @has_carriers(carriers, story.id, Posts()) }

    stories.push(@read_story(id, edit carriers))
  }

  Carried { stories, carriers }
}

fn History.story_ids(self) -> List<Text> {
  claim every id: Text { result.has(id) == @was_carried(id) }
  claim every i in 1..result.size { result[i - 1] > result[i] }

  var ids = Set<Text>()
  for row in @state.posts.all_by(it => it.time).from(@period.start) {
    invariant every id in ids { @was_carried(id) }
    invariant every id: Text {
      every account: Text {
        if @is_in_period(id, account) { ids.has(id) or _rest.rows_left().has((id, account)) }
      }
    }

    ids.add(row.key().0)
  }

  ids.keys().sorted().reversed()
}

// Returns the story with all of its posts, and adds their accounts to `carriers`.
fn History.read_story(self, id: Text, edit carriers: Carriers) -> Story {
  proved require @has_names(carriers)

  claim @has_names(carriers)
  claim result.id == id and @has_story(result)
  claim @has_carriers(carriers, id, Posts())
    and every account, _ in old carriers { carriers.has(account) }

  var story = @story_in_timeline(id)
  for row in @state.posts.all().under(id) {
    invariant @has_names(carriers) and story.id == id and @has_read(story, _rest.rows_left())
    invariant @has_carriers(carriers, id, _rest.rows_left())
      and every account, _ in old carriers { carriers.has(account) }

    (account, post) = (row.key().1, row.value())

    // A member's posts are deleted soon after they leave, but not at once.
    name = carriers.get_or_insert_by(account, () => @directory.get(account)?.name) else continue
    story.carries.push(Carry { account: name, at: post.at })
    if post.topics.any(topic => @wanted.has(topic)) { story.is_on_topic = true }
  }

  story
}

// Returns the story as the reader's own timeline has it, with none of its posts yet.
fn History.story_in_timeline(self, id: Text) -> Story {
  var story = Story {
    id,
    is_on_topic: @wanted.is_empty(),
    had_arrived: false,
    find: none,
    carries: [],
  }

  stored = @state.arrivals.get((@viewer.id(), id)) else return story
  Arrival { at, via } = @viewer.open(stored)
  if at < @period.start {
    story.had_arrived = true
  } else if via == @viewer.id() {
    story.find = @directory.get(via).map(reader => Carry { account: reader.name, at })
  }

  story
}

// Whether these are just the stories that were carried during the period, each once.
pub spec fn History.has_stories(self, stories: [Story]) -> Bool {
  has_each = every id: Text { stories.any(story => story.id == id) == @was_carried(id) }
  is_newest_first = every i in 1..stories.size { stories[i - 1].id > stories[i].id }
  has_each and is_newest_first and every story in stories { @has_story(story) }
}

spec fn History.was_carried(self, story: Text) -> Bool {
  any account: Text { @is_in_period(story, account) }
}

spec fn History.is_in_period(self, story: Text, account: Text) -> Bool {
  @state.posts.row((story, account)) is some(post) and @period.start <= post.at
}

spec fn History.has_story(self, story: Story) -> Bool { @has_read(story, Posts()) }

type Posts = SpecMap<(Text, Text), Post>

// Whether the story has just its stored posts and their topics, leaving out any that are `unread`.
spec fn History.has_read(self, story: Story, unread: Posts) -> Bool {
  invents_none = every carry in story.carries {
    any account: Text { @is_carry_of(carry, (story.id, account), unread) }
  }

  misses_none = every account: Text {
    if @post((story.id, account), unread) is not none {
      any carry in story.carries { @is_carry_of(carry, (story.id, account), unread) }
    }
  }

  repeats_none = if @has_unique_names() {
    story.carries.all_distinct(carry => carry.account)
  } else {
    true
  }

  has_wanted_topic = any account: Text {
    @post((story.id, account), unread) is some(post)
      and post.topics.any(topic => @wanted.has(topic))
  }

  invents_none
    and misses_none
    and repeats_none
    and story.is_on_topic == (@wanted.is_empty() or has_wanted_topic)
    and story.had_arrived == @was_in_timeline(story.id)
    and story.find == @find_of(story.id)
}

// Whether the story had reached the reader when the period started.
spec fn History.was_in_timeline(self, story: Text) -> Bool {
  @state.arrivals.row((@viewer.id(), story)) is some(stored)
    and @viewer.sees(stored) is some(arrival)
    and arrival.at < @period.start
}

// The reader's own post, if their timeline says that the story came by it during the period.
spec fn History.find_of(self, story: Text) -> Carry? {
  arrival = try @viewer.sees(try @state.arrivals.row((@viewer.id(), story)))
  if arrival.via == @viewer.id() and @period.start <= arrival.at {
    Carry { account: (try @directory.get(@viewer.id())).name, at: arrival.at }
  } else {
    none
  }
}

// A post counts unless its member has left.
spec fn History.post(self, key: (Text, Text), unread: Posts) -> Post? {
  post = try @state.posts.row(key)
  if @directory.get(key.1) is not none and not unread.has(key) { post } else { none }
}

spec fn History.is_carry_of(self, carry: Carry, key: (Text, Text), unread: Posts) -> Bool {
  @post(key, unread)?.at == carry.at and @directory.get(key.1)?.name == carry.account
}

// server/members sees to this, but doesn't claim it.
spec fn History.has_unique_names(self) -> Bool {
  every id: Text {
    every other: Text {
      if id != other and @directory.get(id) is some(member) {
        @directory.get(other)?.name != member.name
      }
    }
  }
}

spec fn History.has_names(self, carriers: Carriers) -> Bool {
  every id, name in carriers { name == @directory.get(id)?.name }
}

spec fn History.has_carriers(self, carriers: Carriers, story: Text, unread: Posts) -> Bool {
  every account: Text {
    key = (story, account)
    if @state.posts.row(key) is not none and not unread.has(key) { carriers.has(account) }
  }
}
