// The routes for posting and reposting. Either way, the account carries the story from then on.
import error
import json { Json }
import server/http { Created, Reply, Request, Response, SignedIn }
import server/saved_state { Tx }
import server/verbs { Verbs }
import ./accounts
import ./links { Link }
import ./paging { Paging }
import ./state { database, Post, State, Story }
import ./timeline
import ./topics { Topic, TypedTopic }

pub fn add_routes(edit router: http.Router<Text>) {
  router.write("POST /posts", post)
  router.write("POST /stories/:id/reposts", repost)
  router.read("GET /accounts/:name/posts", list)
}

const max_posts_in_a_day = 200

data PostResponse is Json { story: Text, link: Link, topics: List<Topic>, at: Moment }

fn describe(state: State, story: Str, post: Post) -> PostResponse {
  PostResponse { story, link: state.link_of(story), topics: post.topics, at: post.at }
}

type PostTopics = List<TypedTopic> where it.size <= 10
data NewPost is Json { link: Text, topics: PostTopics = [] }

fn post(caller: SignedIn<Text>, request: Request, new: NewPost) -> Response {
  link = error.check_field(
    "link",
    links.normalize(new.link),
    "must be an http or https address of at most 4,000 bytes, with no user name or password",
  )

  post_topics = topics.normalize(new.topics)
  database.write(request, caller, (state, tx) => {
    story = find_or_add_story(edit state, edit tx, link)
    carry(edit state, tx, story, post_topics)
  })
}

fn repost(caller: SignedIn<Text>, request: Request, id: Str) -> Response {
  database.write(request, caller, (state, tx) => {
    if not state.stories.has(id) { fail error.not_found() }
    carry(edit state, tx, id, [])
  })
}

fn find_or_add_story(edit state: State, edit tx: Tx, link: Link) -> Text {
  oldest = state.stories.all_with_key(it => it.page, link.page()).limit(1).keys()
  if oldest is [id] { return id }
  id = tx.new_id()
  state.stories.insert(id, Story { link })
  id
}

fn carry(edit state: State, tx: Tx, story: Str, post_topics: [Topic]) -> Response {
  if state.posts.has((story, tx.user_id)) {
    fail error.conflict("You've already posted this story.", code: "already_posted")
  }

  recent = state.posts.all_by(it => it.account).under(tx.user_id).after((tx.user_id, tx.now - 24h))
  if recent.count() >= max_posts_in_a_day {
    fail error.new(429, "You can post 200 times in 24 hours.", code: "too_many_posts")
  }

  new = Post { at: time_for_post(state, story, tx.now), topics: post_topics }
  state.posts.insert((story, tx.user_id), new)
  timeline.deliver(edit state, tx, story, new.at)
  Created(describe(state, story, new)).respond()
}

// Advice tells who was first by these times, so they have to rise even if the clock doesn't.
fn time_for_post(state: State, story: Str, now: Moment) -> Moment {
  latest = state.posts.all().under(story).values().max_by(post => post.at)?.at else return now
  next = latest + 1ms
  if next == latest {
    panic("no post is dated at the last time that a Moment can hold")
  }

  max(now, next)
}

data PostsResponse { posts: List<PostResponse>, next: Text? }
PostsResponse is Json { writes_null = true }

// Any member may see what an account has posted. The newest come first.
fn list(_: SignedIn<Text>, request: Request, name: Str, paging: Paging) -> PostsResponse {
  account = accounts.named(database.members(), name)
  database.read(request, state => {
    rows = state.posts.all_by(it => it.account).under(account.id).reversed()
    page = rows.page(paging.from, paging.limit, ((story, _), row) => describe(state, story, row))
    PostsResponse { posts: page.items, next: page.next }
  })
}
