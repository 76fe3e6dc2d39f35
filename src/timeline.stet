// The record of when each story first reached each account.
import json { Json }
import server/http { Request, SignedIn }
import server/members { Members }
import server/private_rows { Private }
import server/saved_state { Tx }
import server/verbs { Verbs }
import ./access { Viewer }
import ./links { Link }
import ./paging { Paging }
import ./state { Arrival, database, State }

pub fn add_routes(edit router: http.Router<Text>) { router.read("GET /timeline", list) }

// Records that a story which is being posted has reached its poster and their followers, unless it
// had already.
pub fn deliver(edit state: State, tx: Tx, story: Str, at: Moment) {
  arrival = Arrival { at, via: tx.user_id }
  readers = state.audience_of(tx.user_id)
  for done, reader in readers {
    invariant every earlier in readers[..done] { state.arrivals.row((earlier, story)) is not none }

    key = (reader, story)
    if not state.arrivals.has(key) { state.arrivals.insert(key, Private(reader, arrival)) }
  }
}

// `via` is null if that account has left.
data TimelineEntry { story: Text, link: Link, at: Moment, via: Text? }
TimelineEntry is Json { writes_null = true }

data TimelineResponse { stories: List<TimelineEntry>, next: Text? }
TimelineResponse is Json { writes_null = true }

fn list(caller: SignedIn<Text>, request: Request, paging: Paging) -> TimelineResponse {
  directory = database.members()
  database.read(request, state => page_of(state, directory, access.viewer_for(caller), paging))
}

// The latest to arrive come first.
fn page_of(state: State, directory: Members, viewer: Viewer, paging: Paging) -> TimelineResponse {
  // Each entry is one of the viewer's own arrivals, at the time that was recorded.
  claim if succeeds {
    every entry in result.stories {
      any key: (Text, Text) {
        key.1 == entry.story
          and state.arrivals.row(key) is some(stored)
          and viewer.sees(stored) is some(arrival)
          and entry.at == arrival.at
          and entry.via == directory.get(arrival.via)?.name
      }
    }
  }

  rows = state.arrivals.all_by(it => it.reader).under(viewer.id()).reversed()
  page = rows.page(paging.from, paging.limit, (key, stored) => (key, stored))
  stories = page.items.map((((_, story), stored)) => {
    Arrival { at, via } = viewer.open(stored)
    TimelineEntry { story, link: state.link_of(story), at, via: directory.get(via)?.name }
  })

  TimelineResponse { stories, next: page.next }
}
