// Checks the advice against what really happens, with no model of how it's worked out. Eight twins
// share one random past, and as the period starts, each takes a different list of three posters. So
// whatever one twin is told about another list, there's a twin whose timeline shows if it's true.
import json { Json }
import random
import server/scenarios { TestClient, day, move_clock }
import ./helpers { log_in, post_link, sign_up, start_following, with_server }

const posters: List<Text> = ["bo", "cy", "di"]
const page_count = 6

const lists: List<List<Text>> = [
  [],
  ["bo"],
  ["cy"],
  ["di"],
  ["bo", "cy"],
  ["bo", "di"],
  ["cy", "di"],
  ["bo", "cy", "di"],
]

fn twin_with(list: [Text]) -> Text { "twin-{list.sorted().join("-")}" }

fn set_following(twin: TestClient, account: Str, is_followed: Bool) {
  start_following(twin, account)
  if not is_followed { expect twin.delete("/follows/{account}").status() == 204 }
}

fn post_at_random(edit rng: random.Rng, poster: TestClient) {
  reply = post_link(poster, "{rng.below(page_count)}")
  expect reply.status() == 201 or reply.text_at("error") == "already_posted"
}

// The past takes a few minutes, and the period starts at the midnight after it.
fn play(edit rng: random.Rng) {
  var people = posters.map(name => sign_up(name))
  twins = lists.map(list => sign_up(twin_with(list)))
  for _ in 0..10 {
    who = rng.below(posters.size)
    match rng.below(10) {
      0 => {
        expect people[who].delete("/me").status() == 204
        people[who] = sign_up(posters[who])
      }
      1..=3 => for twin in twins { set_following(twin, posters[who], true) }
      4 => for twin in twins { set_following(twin, posters[who], false) }
      else => post_at_random(edit rng, people[who])
    }
  }

  for i, twin in twins {
    for account in posters { set_following(twin, account, lists[i].has(account)) }
  }

  move_clock(day)
  for _ in 0..12 { post_at_random(edit rng, people[rng.below(posters.size)]) }
  move_clock(day * 30)
}

data Delivery is Json { at: Moment, via: Text? }
data Arrival is Json { story: Text, at: Moment, via: Text? }

// What really reached a twin during the period, by story.
type Timeline = Map<Text, Delivery>

fn timeline_of(twin: TestClient) -> Timeline {
  start = json.decode<Moment>(twin.get("/redundancy").json_at("period.start"))
  arrivals = json.decode<List<Arrival>>(twin.get("/timeline").json_at("stories"))
  Map.of(arrivals.filter(arrival => arrival.at >= start), arrival => {
    (arrival.story, Delivery { at: arrival.at, via: arrival.via })
  })
}

data Verdict is Json { account: Text, redundant: Bool, lost: Int, delayed: Int }

fn check_redundancy(twin: TestClient, list: [Text], timelines: Map<Text, Timeline>) {
  own = timelines[twin_with(list)]
  expected = list.map(account => {
    without = timelines[twin_with(list.filter(other => other != account))]
    Verdict {
      account,
      redundant: without == own,
      lost: own.count((story, _) => not without.has(story)),
      delayed: own.count((story, came) => without.get(story) is some(late) and late.at > came.at),
    }
  })

  expect json.decode<List<Verdict>>(twin.get("/redundancy").json_at("follows")) == expected
}

data Compared is Json { story: Text, current: Delivery?, suggested: Delivery? }
data Comparison is Json { suggested: List<Text>, stories: List<Compared> }

fn check_comparison(twin: TestClient, list: [Text], timelines: Map<Text, Timeline>) {
  reply = json.decode<Comparison>(twin.get("/comparison").body)
  var current = Timeline(), suggested = Timeline()
  for row in reply.stories {
    if row.current is some(delivery) { current[row.story] = delivery }
    if row.suggested is some(delivery) { suggested[row.story] = delivery }
  }

  expect current == timelines[twin_with(list)]
  expect suggested == timelines[twin_with(reply.suggested)]

  // No coverage is promised for a story that wouldn't have come.
  expect twin.get("/suggestion").int_at("suggested.stories") <= suggested.size
}

test "the advice says what really reached a twin who had the other list" with scenarios {
  set_time_limit(120s)
  var rng = random.new(each(0..30))
  with_server(() => {
    play(edit rng)
    twins = Map.of(lists, list => (twin_with(list), log_in(twin_with(list))))
    timelines = Map.of_pairs(twins.map((name, twin) => (name, timeline_of(twin))))
    for list in lists {
      check_redundancy(twins[twin_with(list)], list, timelines)
      check_comparison(twins[twin_with(list)], list, timelines)
    }
  })
}
