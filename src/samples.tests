// Histories for the tests that need no server.
import ./period
import ./replay { Carry, Story }

pub const start = Moment.from_seconds(86_400 * 20_000)
pub const month = period.last_month(start + 24h * 31 - 1ms)

pub fn hour(hours: Int) -> Moment { start + 1h * hours }

// Each carry is an account, and the hours since the period started.
pub fn story(carries: [(Str, Int)], is_on_topic: Bool = true, had_arrived: Bool = false) -> Story {
  Story {
    id: "",
    is_on_topic,
    had_arrived,
    find: none,
    carries: carries.map(((account, hours)) => Carry { account, at: hour(hours) }),
  }
}

// The reader, "me", found this story themselves at that hour.
pub fn find_at(hours: Int, others: [(Str, Int)]) -> Story {
  own = Carry { account: "me", at: hour(hours) }
  var found = Story { ..story(others), find: own }
  found.carries.push(own)
  found
}

pub fn list_of(names: Str) -> Set<Text> { Set.of(names.words().map(name => Text(name))) }
