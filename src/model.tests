// Plays random months through the real server, and checks its timelines and advice against a slow
// model. The model is written from SPEC.md, README.md and NOTES.md, and shares no code with the
// server.
import json { Json }
import random
import time
import server/scenarios { TestClient, checkpoint, move_clock }
import ./helpers {
  copy_follows, copy_suggestion, exclusions_of, list_all, list_one, log_in, names_at, pin,
  post_link, refusal, repost_story, set_preferences, sign_up, start_following, switch_to_draft,
  with_server,
}

const names: List<Text> = ["ann", "bo", "cy", "di", "ed", "flo"]
const page_count = 14
const day_ms = 86_400_000

// Times are in milliseconds.
data Post { account: Text, page: Int, topics: List<Text>, at: Int }
data Arrival { page: Int, at: Int, via: Text? }

// `follows` and `pins` are in the order of their names, and the other lists may have repeats.
data Reader {
  name: Text,
  topics: List<Text> = [],
  limit: Int = 20,
  follows: List<Text> = [],
  pins: List<Text> = [],
  listed: List<Text> = [],
  excluded: List<Text> = [],
  timeline: List<Arrival> = [],
}

fn Reader.draft(self) -> List<Text> { names.filter(name => @listed.has(name) or @pins.has(name)) }

// `readers` is in the order of `names`, and `story_ids` has each page in the order that it was
// first posted.
data World {
  readers: List<Reader>,
  posts: List<Post> = [],
  story_ids: Map<Int, Text> = Map(),
  start: Int = 0,
}

fn World.record(edit self, post: Post) {
  @posts.push(post)
  for edit reader in @readers {
    if reader.name != post.account and not reader.follows.has(post.account) { continue }
    if reader.timeline.any(arrival => arrival.page == post.page) { continue }
    reader.timeline.push(Arrival { page: post.page, at: post.at, via: post.account })
  }
}

fn Reader.unfollow(edit self, account: Str) {
  @follows.retain(name => name != account)
  @pins.retain(name => name != account)
}

fn Reader.follow(edit self, account: Str, is_pinned: Bool) {
  @unfollow(account)
  @follows = (@follows + [Text(account)]).sorted()
  if is_pinned { @pins = (@pins + [Text(account)]).sorted() }
}

// The member leaves, and a stranger takes their name.
fn World.replace_member(edit self, name: Str) {
  @posts.retain(post => post.account != name)
  for edit reader in @readers {
    if reader.name == name { reader = Reader { name } }
    reader.unfollow(name)
    reader.listed.retain(account => account != name)
    reader.excluded.retain(account => account != name)
    for edit arrival in reader.timeline {
      if arrival.via == name { arrival.via = none }
    }
  }
}

// Returns the post that would have brought the page in the period. It goes by the order that the
// posts were made in, whatever their times. If the page first reached the reader by their own post,
// then that post is on every list.
fn World.first_post(self, page: Int, list: [Text], reader: Reader) -> read Post? {
  if reader.timeline.any(arrival => arrival.page == page and arrival.at < @start) { return none }
  is_find = reader.timeline.any(arrival => arrival.page == page and arrival.via == reader.name)
  @posts.first_where(post => {
    post.page == page
      and post.at >= @start
      and (list.has(post.account) or (is_find and post.account == reader.name))
  })
}

fn World.arrival(self, page: Int, list: [Text], reader: Reader) -> Int? {
  @first_post(page, list, reader)?.at
}

fn World.is_on_topic(self, page: Int, reader: Reader) -> Bool {
  reader.topics.is_empty()
    or @posts.any(post => post.page == page and post.topics.any(topic => reader.topics.has(topic)))
}

// Returns the points of each story that earns any.
fn World.points(self, list: [Text], reader: Reader) -> List<Int> {
  var points = List<Int>()
  for page in 0..page_count {
    Post { account, at, .. } = @first_post(page, list, reader) else continue
    broke = @posts.first_where(post => post.page == page)?.at else continue
    if account != reader.name and broke >= @start and @is_on_topic(page, reader) {
      points.push(1_000 * 21_600_000 / (21_600_000 + at - broke))
    }
  }

  points
}

fn World.coverage(self, list: [Text], reader: Reader) -> Int { @points(list, reader).sum() }

fn World.posts_by(self, list: [Text]) -> List<Post> {
  @posts.filter(post => post.at >= @start and list.has(post.account))
}

// A post that's dated ahead of the clock is one of today's.
fn World.day_of(self, post: Post) -> Int { min((post.at - @start) / day_ms, 30) }

fn World.same_day_count(self, list: [Text], post: Post) -> Int {
  @posts_by(list).count(other => @day_of(other) == @day_of(post))
}

fn World.gain(self, name: Text, list: [Text], reader: Reader) -> Int {
  @coverage(list + [name], reader) - @coverage(list, reader)
}

// Returns the accounts that would add something to the list, best first.
fn World.ranked(self, list: [Text], reader: Reader) -> List<Text> {
  gain = Map.of(names, name => (name, @gain(name, list, reader)))
  wanted = names.filter(name => name != reader.name and not reader.excluded.has(name))
  wanted.filter(name => gain[name] > 0).sorted_by(name => {
    (-F64(gain[name]) / F64(@posts_by([name]).size), -gain[name], not reader.follows.has(name))
  })
}

fn World.suggest(self, reader: Reader) -> List<Text> {
  var list = copy reader.pins
  loop {
    options = @ranked(list, reader)
    best = options.first_where(name => {
      @posts_by([name]).all(post => @same_day_count(list + [name], post) <= reader.limit)
    })

    list.push(best else return list)
  }
}

// Returns "" if the story is in neither list's timeline for the period.
fn World.outcome(self, page: Int, reader: Reader, after: [Text]) -> Text {
  (was, now) = (@arrival(page, reader.follows, reader), @arrival(page, after, reader))
  if was is none and now is none { return "" }
  was_at = was else return "new"
  now_at = now else return "never"
  if now_at < was_at { "earlier" } else if now_at > was_at { "later" } else { "same" }
}

// Returns up to two topics.
fn some_topics(edit rng: random.Rng) -> List<Text> {
  var topics: List<Text> = ["law", "tax", "fun", "art"]
  rng.shuffle(edit topics)
  topics.truncate([0, 1, 1, 2][rng.below(4)])
  topics
}

// Each `play_` function takes one step in both the server and the model.
fn play_post(edit world: World, edit rng: random.Rng, client: TestClient, name: Str, page: Int) {
  var topics = List<Text>()
  sent = checkpoint().at
  reply = if world.story_ids.get(page) is some(id) and rng.below(3) == 0 {
    repost_story(client, id)
  } else {
    topics = some_topics(edit rng)
    post_link(client, "{page}", topics.map(topic => topic[..]))
  }

  is_repeat = world.posts.any(post => post.account == name and post.page == page)
  expect reply.status() == if is_repeat { 409 } else { 201 }
  if is_repeat { return }

  story = reply.text_at("story")
  expect world.story_ids.get_or_insert(page, story) == story
  at = time.parse(reply.text_at("at"))?.ms() else panic("a post has a time")

  // The store's clock stands still through a step back of up to a minute.
  next = world.posts.filter(post => post.page == page).map(post => post.at + 1).max() else 0
  expect max(sent, next) <= at <= max(checkpoint().at + 60_000, next)
  world.record(Post { account: name, page, topics, at })
}

// Follows, pins, unpins or unfollows the account.
fn play_follow(edit reader: Reader, edit rng: random.Rng, client: TestClient, account: Str) {
  if account == reader.name { return }
  if rng.below(3) == 0 {
    status = if reader.follows.has(account) { 204 } else { 404 }
    expect client.delete("/follows/{account}").status() == status
    return reader.unfollow(account)
  }

  is_pinned = rng.below(5) == 0
  if is_pinned and reader.excluded.has(account) {
    expect refusal(client.put("/follows/{account}", `{"pinned":true}`)) == "409 excluded"
    return
  }

  if is_pinned { pin(client, account) } else { start_following(client, account) }
  reader.follow(account, is_pinned)
}

fn play_preferences(edit reader: Reader, edit rng: random.Rng, client: TestClient) {
  (reader.topics, reader.limit) = (some_topics(edit rng), 1 + rng.below(8))
  expect set_preferences(client, reader.topics, reader.limit).status() == 204
}

// Excludes any account, even a pin or the reader's own, or undoes that.
fn play_exclusion(edit reader: Reader, edit rng: random.Rng, client: TestClient) {
  account = names[rng.below(names.size)]
  if rng.below(3) == 0 {
    status = if reader.excluded.has(account) { 204 } else { 404 }
    expect client.delete("/exclusions/{account}").status() == status
    return reader.excluded.retain(name => name != account)
  }

  reply = client.put("/exclusions/{account}", "")
  if account == reader.name {
    expect refusal(reply) == "409 self_exclusion"
  } else if reader.pins.has(account) {
    expect refusal(reply) == "409 pinned"
  } else {
    expect reply.status() == 204
    reader.excluded.push(account)
  }
}

fn play_draft(edit world: World, edit rng: random.Rng, client: TestClient, who: Int) {
  world.start = period_start()
  suggested = world.suggest(world.readers[who])
  edit reader = world.readers[who]
  others = names.filter(name => name != reader.name)
  account = others[rng.below(others.size)]
  match rng.below(8) {
    0 => {
      reader.listed = List.filled_by(rng.below(5), _ => others[rng.below(others.size)])
      expect list_all(client, reader.listed.join(" ")).status() == 204
    }
    1 => {
      expect copy_suggestion(client).status() == 204
      reader.listed = suggested
    }
    2 => {
      expect copy_follows(client).status() == 204
      reader.listed = reader.follows
    }
    3 | 4 => {
      list_one(client, account)
      reader.listed.push(account)
    }
    5 => {
      (is_pinned, is_listed) = (reader.pins.has(account), reader.listed.has(account))
      status = if is_pinned { 409 } else if is_listed { 204 } else { 404 }
      expect client.delete("/draft/{account}").status() == status
      if not is_pinned { reader.listed.retain(name => name != account) }
    }
    else => play_switch(edit reader, client)
  }
}

fn play_switch(edit reader: Reader, client: TestClient) {
  (reply, draft) = (switch_to_draft(client), reader.draft())
  expect reply.json_at("added") == json.encode(draft.filter(name => not reader.follows.has(name)))
  expect reply.json_at("dropped") == json.encode(reader.follows.filter(name => not draft.has(name)))
  reader.listed = replace(edit reader.follows, draft)
}

fn period_start() -> Int { (checkpoint().at / day_ms - 30) * day_ms }

// Posts come in bursts, and a long gap partway through puts the first of them before the period.
// Meanwhile, readers change their follows, preferences, drafts and exclusions, and now and then one
// leaves. After some posts, the clock is set back by one of the `setbacks`.
fn play_month(edit rng: random.Rng, setbacks: [Duration]) -> World {
  var people = names.map(name => sign_up(name))
  var world = World { readers: names.map(name => Reader { name }) }
  for who, edit reader in world.readers {
    play_preferences(edit reader, edit rng, people[who])
    for account in names { play_follow(edit reader, edit rng, people[who], account) }
  }

  gap_at = rng.below(20)
  for step in 0..40 {
    if step == gap_at {
      move_clock(24h * (24 + rng.below(7)))
      people = names.map(name => log_in(name))
    }

    move_clock(1h * [0, 0, 1, 2, 6, 20][rng.below(6)])
    (poster, page) = (rng.below(names.size), rng.below(min(4 + step / 2, page_count)))
    play_post(edit world, edit rng, people[poster], names[poster], page)
    if not setbacks.is_empty() and rng.below(3) == 0 {
      move_clock(-setbacks[rng.below(setbacks.size)])
    }

    (who, other) = (rng.below(names.size), rng.below(names.size))
    if rng.below(3) == 0 {
      play_exclusion(edit world.readers[who], edit rng, people[who])
    }

    match rng.below(40) {
      0 => {
        password = json.object().put("password", "{names[who]} password").finish()
        expect people[who].call("DELETE", "/me", password).status() == 204
        people[who] = sign_up(names[who])
        world.replace_member(names[who])
      }
      1..=4 => play_preferences(edit world.readers[who], edit rng, people[who])
      5..=24 => play_follow(edit world.readers[who], edit rng, people[who], names[other])
      else => play_draft(edit world, edit rng, people[who], who)
    }
  }

  world.start = period_start()
  world
}

data Page<T> { stories: List<T>, next: Text? }

Page<T: Json> is Json

// Returns the stories of every page. `path` ends with its query.
fn all_pages<T: Json + Owned + Copy>(client: TestClient, path: Str, limit: Int) -> List<T> {
  var found = List<T>(), from = ""
  loop {
    page = json.decode<Page<T>>(client.get("{path}&limit={limit}&from={from}").body)
    expect page.stories.size <= limit
    expect page.stories.size == limit or page.next is none
    from = page.next else return found + page.stories
    found += page.stories
  }
}

data TimelineEntry is Json { story: Text, link: Text, at: Moment, via: Text? }

fn check_timeline(world: World, reader: Reader, client: TestClient) {
  arrivals = reader.timeline.sorted_by(arrival => (arrival.at, world.story_ids[arrival.page]))
  expected = arrivals.reversed().map(Arrival { page, at, via } => TimelineEntry {
    story: world.story_ids[page],
    link: "https://example.com/{page}",
    at: Moment.from_ms(at),
    via,
  })

  expect all_pages<TimelineEntry>(client, "/timeline?", 5) == expected
}

data Suggested is Json { account: Text, pinned: Bool, followed: Bool, posts: Int, gain: Int }
data Totals is Json { accounts: Int, posts: Int, busiest_day: Int, stories: Int, coverage: Int }

fn World.totals(self, list: [Text], reader: Reader) -> Totals {
  posts = @posts_by(list)
  Totals {
    accounts: list.size,
    posts: posts.size,
    busiest_day: posts.map(post => @same_day_count(list, post)).max() else 0,
    stories: @points(list, reader).size,
    coverage: @coverage(list, reader),
  }
}

fn check_suggestion(world: World, reader: Reader, client: TestClient) {
  (reply, list) = (client.get("/suggestion"), world.suggest(reader))
  accounts = List.filled_by(list.size, i => Suggested {
    account: list[i],
    pinned: reader.pins.has(list[i]),
    followed: reader.follows.has(list[i]),
    posts: world.posts_by([list[i]]).size,
    gain: world.coverage(list[..i + 1], reader) - world.coverage(list[..i], reader),
  })

  expect reply.json_at("accounts") == json.encode(accounts)
  expect reply.json_at("current") == json.encode(world.totals(reader.follows, reader))
  expect reply.json_at("suggested") == json.encode(world.totals(list, reader))
  expect reply.json_at("over_limit")
    == "{world.totals(reader.pins, reader).busiest_day > reader.limit}"
  expect reply.json_at("topics") == json.encode(reader.topics.sorted())
  expect reply.int_at("daily_limit") == reader.limit
  expect reply.text_at("period.start") == "{Moment.from_ms(world.start)}"
}

data Drafted is Json { account: Text, pinned: Bool, followed: Bool }
data Addition is Json { account: Text, gain: Int, posts: Int, days_over: Int }

fn World.days_over(self, list: [Text], reader: Reader) -> Int {
  over = @posts_by(list).filter(post => @same_day_count(list, post) > reader.limit)
  Set.of(over.map(post => @day_of(post))).size
}

fn check_draft(world: World, reader: Reader, client: TestClient) {
  (reply, draft) = (client.get("/draft"), reader.draft())
  accounts = draft.map(account => {
    Drafted { account, pinned: reader.pins.has(account), followed: reader.follows.has(account) }
  })

  could_add = world.ranked(draft, reader).map(account => Addition {
    account,
    gain: world.gain(account, draft, reader),
    posts: world.posts_by([account]).size,
    days_over: world.days_over(draft + [account], reader),
  })

  expect reply.json_at("accounts") == json.encode(accounts)
  expect reply.json_at("current") == json.encode(world.totals(reader.follows, reader))
  expect reply.json_at("draft") == json.encode(world.totals(draft, reader))
  expect reply.int_at("days_over") == world.days_over(draft, reader)
  expect reply.json_at("could_add") == json.encode(could_add)
  expect reply.int_at("daily_limit") == reader.limit
  expect reply.text_at("period.start") == "{Moment.from_ms(world.start)}"
}

// This asks the model nothing.
fn check_two_switches(client: TestClient) {
  before = client.get("/follows").body
  for _ in 0..2 { expect switch_to_draft(client).status() == 200 }
  expect client.get("/follows").body == before
}

// This asks the model only whom the reader has excluded and pinned.
fn check_exclusions(reader: Reader, client: TestClient) {
  excluded = names.filter(name => reader.excluded.has(name))
  expect exclusions_of(client) == excluded.join(" ")

  suggested = names_at(client.get("/suggestion"), "accounts")
  offered = names_at(client.get("/draft"), "could_add")
  for name in reader.pins { expect suggested.words().has(name) }
  for name in excluded {
    expect not suggested.words().has(name) and not offered.words().has(name)
  }
}

data Verdict is Json {
  account: Text,
  pinned: Bool,
  redundant: Bool,
  lost: Int,
  delayed: Int,
  on_topic: Int,
}

fn check_redundancy(world: World, reader: Reader, client: TestClient, of_draft: Bool) {
  judged = Reader { ..reader, follows: if of_draft { reader.draft() } else { reader.follows } }
  verdicts = judged.follows.map(account => {
    rest = judged.follows.filter(other => other != account)
    pages = world.story_ids.keys()
    lost = pages.filter(page => world.outcome(page, judged, rest) == "never")
    delayed = pages.filter(page => world.outcome(page, judged, rest) == "later")
    Verdict {
      account,
      pinned: reader.pins.has(account),
      redundant: lost.is_empty() and delayed.is_empty(),
      lost: lost.size,
      delayed: delayed.size,
      on_topic: (lost + delayed).count(page => world.is_on_topic(page, reader)),
    }
  })

  path = if of_draft { "/redundancy?list=draft" } else { "/redundancy" }
  expect client.get(path).json_at("follows") == json.encode(verdicts)
}

data Delivery is Json { at: Moment, via: Text }

data Compared is Json {
  story: Text,
  link: Text,
  on_topic: Bool,
  outcome: Text,
  current: Delivery?,
  suggested: Delivery?,
}

fn World.delivery(self, page: Int, list: [Text], reader: Reader) -> Delivery? {
  post = try @first_post(page, list, reader)
  Delivery { at: Moment.from_ms(post.at), via: post.account }
}

// The newest stories come first.
fn World.compare(self, reader: Reader, list: [Text]) -> List<Compared> {
  rows = @story_ids.keys().reversed().map(page => Compared {
    story: @story_ids[page],
    link: "https://example.com/{page}",
    on_topic: @is_on_topic(page, reader),
    outcome: @outcome(page, reader, list),
    current: @delivery(page, reader.follows, reader),
    suggested: @delivery(page, list, reader),
  })

  rows.filter(row => row.outcome != "")
}

const outcomes: List<Text> = ["earlier", "later", "never", "new", "same"]

// Checks the whole comparison, and then one that's narrowed at random.
fn check_comparison(
  world: World,
  reader: Reader,
  client: TestClient,
  of_draft: Bool,
  edit rng: random.Rng,
) {
  list = if of_draft { reader.draft() } else { world.suggest(reader) }
  route = if of_draft { "/comparison?list=draft" } else { "/comparison?" }
  rows = world.compare(reader, list)
  expect all_pages<Compared>(client, route, 5) == rows

  (on_topic, outcome) = (["", "true", "false"][rng.below(3)], (outcomes + ["", ""])[rng.below(7)])
  counted = rows.filter(row => on_topic == "" or on_topic == "{row.on_topic}")
  listed = counted.filter(row => outcome == "" or outcome == row.outcome)
  path = "{route}&on_topic={on_topic}&outcome={outcome}"
  expect all_pages<Compared>(client, path, 2) == listed

  reply = client.get("{path}&limit=1&from={listed.first()?.story else ""}")
  expect reply.json_at("current") == json.encode(reader.follows)
  expect reply.json_at("suggested") == json.encode(list)
  for name in outcomes {
    expect reply.int_at("counts.{name}") == counted.count(row => row.outcome == name)
  }
}

// This asks the model nothing. Whatever the reader's timeline shows that they found in the period,
// the comparison has under both lists, from them or from someone who was sooner.
fn check_finds(reader: Reader, client: TestClient, start: Moment) {
  rows = all_pages<Compared>(client, "/comparison?", 50)
  for entry in all_pages<TimelineEntry>(client, "/timeline?", 50) {
    if entry.via != reader.name or entry.at < start { continue }
    row = rows.first_where(it => it.story == entry.story) else panic("a find isn't listed")
    for side in [row.current, row.suggested] {
      expect side is some(came)
        and (came.at < entry.at or came == Delivery { at: entry.at, via: reader.name })
    }
  }
}

fn check_month(seed: Int, setbacks: [Duration]) {
  var rng = random.new(seed)
  with_server(() => {
    world = play_month(edit rng, setbacks)
    for reader in world.readers {
      client = log_in(reader.name)
      check_timeline(world, reader, client)
      check_finds(reader, client, Moment.from_ms(world.start))
      check_suggestion(world, reader, client)
      check_draft(world, reader, client)
      check_exclusions(reader, client)
      for of_draft in [false, true] {
        check_redundancy(world, reader, client, of_draft)
        check_comparison(world, reader, client, of_draft, edit rng)
      }

      check_two_switches(client)
    }
  })
}

test "the server's timelines and advice agree with a plain model" with scenarios {
  set_time_limit(120s)
  check_month(each(0..80), setbacks: [])
}

test "whoever carried a story first is first, however the clock is set back" with scenarios {
  set_time_limit(120s)
  check_month(each(0..40), setbacks: [1s, 40s, 1h, 9h, 50h])
}
