// Plays random months through the real server, and checks its advice against a slow model. The
// model is written from SPEC.md and NOTES.md, and shares no code with the server.
import json
import random
import time
import server/scenarios { TestClient, checkpoint, move_clock }
import ./helpers { log_in, pin, post_link, sign_up, start_following, with_server }

const names: List<Text> = ["ann", "bo", "cy", "di", "ed", "flo"]
const page_count = 14
const day_ms = 86_400_000

// Times are in milliseconds.
data Post { account: Text, page: Int, topic: Text, at: Int }
data World { posts: List<Post>, start: Int }
data Reader { name: Text, topic: Text, limit: Int, follows: List<Text>, pins: List<Text> }

fn World.arrival(self, page: Int, list: [Text]) -> Int? {
  @posts.filter(post => post.page == page and list.has(post.account)).map(post => post.at).min()
}

fn World.is_on_topic(self, page: Int, reader: Reader) -> Bool {
  reader.topic == "" or @posts.any(post => post.page == page and post.topic == reader.topic)
}

fn World.coverage(self, list: [Text], reader: Reader) -> Int {
  var total = 0
  for page in 0..page_count {
    at = @arrival(page, list) else continue
    broke = @arrival(page, names) else continue
    if broke >= @start and @is_on_topic(page, reader) {
      total += 1_000 * 21_600_000 / (21_600_000 + at - broke)
    }
  }

  total
}

fn World.posts_by(self, list: [Text]) -> List<Post> {
  @posts.filter(post => post.at >= @start and list.has(post.account))
}

fn World.same_day_count(self, list: [Text], post: Post) -> Int {
  @posts_by(list).count(other => other.at / day_ms == post.at / day_ms)
}

fn World.suggest(self, reader: Reader) -> List<Text> {
  var list = copy reader.pins
  loop {
    gain = Map.of(names, name => (name, @coverage(list + [name], reader) - @coverage(list, reader)))
    options = names.filter(name => {
      name != reader.name
        and gain[name] > 0
        and @posts_by([name]).all(post => @same_day_count(list + [name], post) <= reader.limit)
    })

    best = options.min_by(name => {
      (-F64(gain[name]) / F64(@posts_by([name]).size), -gain[name], not reader.follows.has(name))
    })

    list.push(best else return list)
  }
}

// Returns "" if the story is in neither list's timeline for the period.
fn World.outcome(self, page: Int, before: [Text], after: [Text]) -> Text {
  (was, now) = (@arrival(page, before), @arrival(page, after))
  if (was else 0) < @start and (now else 0) < @start { return "" }
  was_at = was else return "new"
  now_at = now else return "never"
  if now_at < was_at { "earlier" } else if now_at > was_at { "later" } else { "same" }
}

// Posts come in bursts, and a long gap partway through puts the first of them before the period.
fn play_month(edit rng: random.Rng) -> World {
  var people = names.map(name => sign_up(name)), posts = List<Post>()
  gap_at = rng.below(20)
  for step in 0..40 {
    if step == gap_at {
      move_clock(24h * (24 + rng.below(7)))
      people = names.map(name => log_in(name))
    }

    move_clock(1h * [0, 0, 1, 2, 6, 20][rng.below(6)])
    (who, page) = (rng.below(names.size), rng.below(min(4 + step / 2, page_count)))
    topic = ["law", "tax", "fun", "fun"][rng.below(4)]
    reply = post_link(people[who], "{page}", [topic])
    is_repeat = posts.any(post => post.account == names[who] and post.page == page)
    expect reply.status() == if is_repeat { 409 } else { 201 }
    if is_repeat { continue }

    at = time.parse(reply.text_at("at")) else panic("a post has a time")
    posts.push(Post { account: names[who], page, topic, at: at.ms() })
  }

  World { posts, start: (checkpoint().at / day_ms - 30) * day_ms }
}

fn set_up_reader(edit rng: random.Rng, client: TestClient, name: Str) -> Reader {
  (topic, limit) = (["", "law", "tax"][rng.below(3)], 1 + rng.below(8))
  body = json.object().put("topics", topic.words().list()).put("daily_limit", limit)
  expect client.put("/preferences", body.finish()).status() == 204

  var reader = Reader { name, topic, limit, follows: [], pins: [] }
  for account in names {
    if account == name or rng.below(3) == 0 { continue }
    start_following(client, account)
    reader.follows.push(account)
    if rng.below(5) == 0 {
      pin(client, account)
      reader.pins.push(account)
    }
  }

  reader
}

fn check_suggestion(world: World, reader: Reader, client: TestClient) {
  (reply, list) = (client.get("/suggestion"), world.suggest(reader))
  expect reply.int_at("accounts.size") == list.size
  for i, account in list {
    expect reply.text_at("accounts.{i}.account") == account
    expect reply.int_at("accounts.{i}.gain")
      == world.coverage(list[..i + 1], reader) - world.coverage(list[..i], reader)
  }

  for (side, accounts) in [("current", reader.follows), ("suggested", list)] {
    posts = world.posts_by(accounts)
    busiest_day = posts.map(post => world.same_day_count(accounts, post)).max() else 0
    expect reply.int_at("{side}.coverage") == world.coverage(accounts, reader)
    expect reply.int_at("{side}.posts") == posts.size
    expect reply.int_at("{side}.busiest_day") == busiest_day
  }
}

fn check_redundancy(world: World, reader: Reader, client: TestClient) {
  reply = client.get("/redundancy")
  expect reply.int_at("follows.size") == reader.follows.size
  for i, account in reader.follows {
    rest = reader.follows.filter(other => other != account)
    outcomes = List.filled_by(page_count, page => world.outcome(page, reader.follows, rest))
    (lost, delayed) = (outcomes.count(it => it == "never"), outcomes.count(it => it == "later"))
    expect reply.int_at("follows.{i}.lost") == lost
    expect reply.int_at("follows.{i}.delayed") == delayed
    expect reply.json_at("follows.{i}.redundant") == "{lost + delayed == 0}"
  }
}

fn check_comparison(world: World, reader: Reader, client: TestClient) {
  (reply, list) = (client.get("/comparison"), world.suggest(reader))
  var expected = List<Text>()
  for page in 0..page_count {
    outcome = world.outcome(page, reader.follows, list)
    if outcome == "" { continue }
    expected.push("https://example.com/{page} {outcome} {world.is_on_topic(page, reader)}")
  }

  found = List.filled_by(reply.int_at("stories.size"), i => {
    (link, outcome) = (reply.text_at("stories.{i}.link"), reply.text_at("stories.{i}.outcome"))
    "{link} {outcome} {reply.json_at("stories.{i}.on_topic")}"
  })

  expect found.sorted() == expected.sorted()
}

test "the server's advice agrees with a plain model" with scenarios {
  set_time_limit(120s)
  var rng = random.new(each(0..40))
  with_server(() => {
    world = play_month(edit rng)
    for name in names {
      client = log_in(name)
      reader = set_up_reader(edit rng, client, name)
      check_suggestion(world, reader, client)
      check_redundancy(world, reader, client)
      check_comparison(world, reader, client)
    }
  })
}
