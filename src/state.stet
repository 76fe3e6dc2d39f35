// The stored data, and the rules that it follows. Rows are kept in memory, and each change is
// synced to a log on disk before its response is sent.
part state_rules

import server/private_rows { Private }
import server/saved_state { Tx }
import server/store
import ./access
import ./links { Link }
import ./topics { Topic }

// The most posts that a reader wants in one day.
pub type DailyLimit = Int where 1 <= it <= 10_000

// A reader with no topics wants every story.
pub data Preferences { topics: List<Topic>, daily_limit: DailyLimit }

pub data Story { link: Link }

// Stories that were saved under earlier rules for links may share a page. A new one can't.
pub data StoryIndexes { page: store.Index<Text> }

pub StoryIndexes is store.Indexes<Text, Story> {
  fn add_keys(edit self, _id: Text, story: Story) { @page.add(story.link.page()) }
}

// A post or a repost. An account has at most one for each story.
pub data Post { at: Moment, topics: List<Topic> }
pub data PostIndexes { account: store.Index<(Text, Moment)>, time: store.Index<Moment> }

pub PostIndexes is store.Indexes<(Text, Text), Post> {
  fn add_keys(edit self, key: (Text, Text), post: Post) {
    @account.add((key.1, post.at))
    @time.add(post.at)
  }
}

pub data Follow { is_pinned: Bool }
pub data FollowIndexes { account: store.Index<Text> }

pub FollowIndexes is store.Indexes<(Text, Text), Private<Follow>> {
  fn add_keys(edit self, key: (Text, Text), _follow: Private<Follow>) { @account.add(key.1) }
}

// The ids of the accounts that a reader has listed, in no order. No other member can edit it, so
// the id of one who has left stays until the reader next does, and is passed over.
pub data Draft { listed: List<Text> }

// The ids of the accounts that a reader doesn't want suggested, in no order. As in a draft, the id
// of one who has left stays until the reader next edits them, and is passed over.
pub data Exclusions { accounts: List<Text> }

// When a story first reached a reader, and the account that it came from.
pub data Arrival { at: Moment, via: Text }
pub data ArrivalIndexes { reader: store.Index<(Text, Moment)> }

pub ArrivalIndexes is store.Indexes<(Text, Text), Private<Arrival>> {
  fn add_keys(edit self, key: (Text, Text), arrival: Private<Arrival>) {
    @reader.add((key.0, arrival.read_for_index(@reader).at))
  }
}

// Keys hold members' ids and not their names, since a name is free again once its member leaves.
//
// Any module can find, count, save and remove a `Private` row, but can only look inside one through
// access.stet.
pub type State {
  // By reader.
  pub preferences: store.Table<Text, Private<Preferences>> = store.Table(),

  // By an id, which is higher for a newer story.
  pub stories: store.Table<Text, Story, store.InMemory, StoryIndexes> = store.Table(),

  // By story and account.
  pub posts: store.Table<(Text, Text), Post, store.InMemory, PostIndexes> = store.Table(),

  // By reader and account.
  pub follows: store.Table<(Text, Text), Private<Follow>, store.InMemory, FollowIndexes> =
    store.Table(),

  // By reader and story.
  pub arrivals: store.Table<(Text, Text), Private<Arrival>, store.InMemory, ArrivalIndexes> =
    store.Table(),

  // By reader.
  pub drafts: store.Table<Text, Private<Draft>> = store.Table(),

  // By reader.
  pub exclusions: store.Table<Text, Private<Exclusions>> = store.Table(),
}

pub State is store.Tables

pub const database = saved_state.Database<State>.new()

// Stories are never removed, so an id that's in another row always has one.
pub fn State.link_of(self, story: Str) -> Link {
  @stories.get(story)?.link else panic("a row names a story that isn't stored")
}

// Returns the ids of those whom the account's posts reach, which are its followers and itself.
pub fn State.audience_of(self, account: Str) -> List<Text> {
  claim every reader: Text {
    result.has(reader) == (reader == account or @follows.row((reader, account)) is not none)
  }

  var readers = @follows.all_with_key(it => it.account, account).keys().map(key => key.0)
  readers.push(account)
  readers
}

const removal_batch = 1_000

// Deletes a batch of a removed member's rows, and returns whether there may be more. The library
// calls it as that member.
pub fn State.remove_some_of_member(edit self, edit tx: Tx, _member_id: Str) -> Bool {
  // A new table won't compile until it's listed here. A story doesn't say who posted it, and stays.
  State {
    preferences: _,
    stories: _,
    posts: _,
    follows: _,
    arrivals: _,
    drafts: _,
    exclusions: _,
  } = self

  member = tx.user_id
  if tx.members.get(member) is not none {
    panic("only a member who has left has their rows deleted")
  }

  @preferences.remove(member)
  @drafts.remove(member)
  @exclusions.remove(member)
  if @follows.remove_range(:under(member), removal_batch).size > 0 { return true }

  // A proof wouldn't know which rows `remove_range_by` takes, so these are removed by their keys.
  followers = @follows.all_with_key(it => it.account, member).limit(removal_batch).keys()
  for (reader, _) in followers { @follows.remove((reader, member)) }
  if followers.size > 0 { return true }

  if @arrivals.remove_range(:under(member), removal_batch).size > 0 { return true }

  posts = @posts.all_by(it => it.account).under(member).limit(removal_batch).keys()
  for (story, _) in posts { @posts.remove((story, member)) }
  posts.size > 0
}

pub State is saved_state.Stored {
  keeps_members = true

  // This runs after every change, whichever route or job made it. If a rule is broken, nothing is
  // saved. `stet prove` shows that none of them breaks one.
  fn rules(before: State, after: State, edit tx: Tx) {
    // A new table won't compile until it's listed here.
    State {
      preferences: _,
      stories: _,
      posts: _,
      follows: _,
      arrivals: _,
      drafts: _,
      exclusions: _,
    } = after

    keep_owner_rules(before, after, edit tx)
    keep_story_rules(before, after, edit tx)
    keep_post_rules(before, after, edit tx)
    keep_timeline_rules(before, after, edit tx)

    // Leave a `proved require` here. Without one, those of the groups above would have to be proved
    // of any two states, and not just of the changes that this program makes.
    apart = keeps_pins_and_exclusions_apart(before, after, tx)
    kept_apart = tx.keeps_rule("no account is both pinned and excluded", apart)
    proved require kept_apart
  }
}
