// The rules that every change to the store has to keep, by what they're about.
part of state

// A member changes only what's theirs.
fn keep_owner_rules(before: State, after: State, edit tx: Tx) {
  own_preferences = changes_only_own_row(before.preferences, after.preferences, tx)
  kept_own_preferences =
    tx.keeps_rule("a reader can change only their own preferences", own_preferences)
  proved require kept_own_preferences

  own_drafts = changes_only_own_row(before.drafts, after.drafts, tx)
  kept_own_drafts = tx.keeps_rule("a reader can change only their own draft", own_drafts)
  proved require kept_own_drafts

  own_exclusions = changes_only_own_row(before.exclusions, after.exclusions, tx)
  kept_own_exclusions =
    tx.keeps_rule("a reader can change only their own exclusions", own_exclusions)
  proved require kept_own_exclusions

  own_posts = after.posts.all_changes(before.posts, ((_, account), _, _) => account == tx.user_id)
  kept_own_posts = tx.keeps_rule("a member can change only their own posts", own_posts)
  proved require kept_own_posts

  own_follows = after.follows.all_changes(before.follows, ((reader, account), _, row) => match row {
    some(follow) => reader == tx.user_id and follow.owner == reader
    none => reader == tx.user_id or has_left(tx, account)
  })

  kept_own_follows =
    tx.keeps_rule("only its reader can change a follow, until the account leaves", own_follows)
  proved require kept_own_follows
}

// For a table with one private row for each reader.
fn changes_only_own_row<T: Equal + Copy + Owned>(
  before: store.Table<Text, Private<T>>,
  after: store.Table<Text, Private<T>>,
  tx: Tx,
) -> Bool {
  after.all_changes(before, (reader, _, row) => {
    reader == tx.user_id and (row is none or row?.owner == reader)
  })
}

// Whether this change is deleting the rows of that member, who has left.
fn has_left(tx: Tx, member: Str) -> Bool { member == tx.user_id and tx.members.get(member) is none }

// A page becomes a story once, and for good.
fn keep_story_rules(before: State, after: State, edit tx: Tx) {
  stories = after.stories

  fixed_stories = stories.all_old_rows(before.stories, _ => false)
  kept_fixed_stories = tx.keeps_rule("a story never changes", fixed_stories)
  proved require kept_fixed_stories

  new_pages = stories.all_changes(before.stories, (_, _, row) => match row {
    some(story) => stories.count_by(it => it.page, story.link.page()) == 1
    none => true
  })

  kept_new_pages = tx.keeps_rule("a new story is the only one of its page", new_pages)
  proved require kept_new_pages
}

// A story's posts are a lasting record of who carried it, and in what order.
fn keep_post_rules(before: State, after: State, edit tx: Tx) {
  State { stories, posts, .. } = after

  unedited_posts = posts.all_changes(before.posts, ((story, _), earlier, post) => {
    post is none or (earlier is none and stories.has(story))
  })

  kept_unedited_posts =
    tx.keeps_rule("a post is of a stored story, and is never edited", unedited_posts)
  proved require kept_unedited_posts

  ordered_posts = posts.all_changes(before.posts, ((story, _), _, row) => {
    post = row else return true
    others = before.posts.all().under(story).values()
    others.all(other => other.at < post.at)
      and post.at >= tx.now
      and (post.at == tx.now or others.any(other => other.at + 1ms == post.at))
  })

  kept_ordered_posts = tx.keeps_rule(
    "a post is later than its story's others, and is timed now or else 1 ms after them",
    ordered_posts,
  )
  proved require kept_ordered_posts

  lasting_posts = posts.all_changes(before.posts, ((_, account), _, post) => {
    post is not none or has_left(tx, account)
  })

  kept_lasting_posts = tx.keeps_rule("a post stays until its account leaves", lasting_posts)
  proved require kept_lasting_posts
}

// A timeline has just what was posted by its reader and their follows, from when it first came.
fn keep_timeline_rules(before: State, after: State, edit tx: Tx) {
  State { posts, follows, arrivals, .. } = after

  lasting_arrivals = arrivals.all_changes(before.arrivals, ((reader, _), earlier, row) => {
    earlier is none or (row is none and has_left(tx, reader))
  })

  kept_lasting_arrivals =
    tx.keeps_rule("an arrival stays as it is until its reader leaves", lasting_arrivals)
  proved require kept_lasting_arrivals

  arrives_by_post = arrivals.all_changes(before.arrivals, ((reader, story), _, row) => {
    row is none
      or (posts.get((story, tx.user_id)) is some(post)
        and row == Private(reader, Arrival { at: post.at, via: tx.user_id })
        and not before.posts.has((story, tx.user_id))
        and (reader == tx.user_id or follows.has((reader, tx.user_id))))
  })

  kept_arrives_by_post = tx.keeps_rule(
    "a story arrives only as the reader, or an account they follow, posts it",
    arrives_by_post,
  )
  proved require kept_arrives_by_post

  // This doesn't call `audience_of`, or a mistake there would change the rule too.
  delivered = posts.all_changes(before.posts, ((story, account), _, post) => {
    if post is none { return true }
    followers = follows.all_with_key(it => it.account, account).keys()
    arrivals.has((account, story)) and followers.all(((reader, _)) => arrivals.has((reader, story)))
  })

  kept_delivered = tx.keeps_rule("a post has reached its account and every follower", delivered)
  proved require kept_delivered
}

// A change to either table could pin an account and exclude it too, so this looks at both.
fn keeps_pins_and_exclusions_apart(before: State, after: State, tx: Tx) -> Bool {
  State { follows, exclusions, .. } = after

  writer = access.writer_for(tx)
  pins_none_excluded = follows.all_changes(before.follows, ((reader, account), _, row) => {
    if row is none or row == Private(reader, Follow { is_pinned: false }) { return true }
    stored = exclusions.get(reader) else return true
    stored.owner == writer.id() and not writer.open(stored).accounts.has(account)
  })

  excludes_no_pin = exclusions.all_changes(before.exclusions, (reader, _, row) => {
    stored = row else return true
    stored.owner == writer.id() and writer.open(stored).accounts.all(account => {
      follows.get((reader, account)) != Private(reader, Follow { is_pinned: true })
    })
  })

  pins_none_excluded and excludes_no_pin
}
