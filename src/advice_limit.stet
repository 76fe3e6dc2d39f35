// Advice reads the whole month, so one member who kept asking for it could hold up everyone's. Each
// has four places for such requests, over all their sessions.
import error
import server/http { SignedIn }
import server/slots

const places = slots.Limit { name: "advice", max_per_key: 4 }

// Does the work in one of the caller's places, which is freed however it ends.
pub fn run<T>(caller: SignedIn<Text>, work: fn() -> T fails error.Error) -> T {
  slots.try_run(places, caller.id, work) else fail error.new(
    429,
    "You can have four requests for advice under way.",
    code: "too_much_advice",
  )
}
