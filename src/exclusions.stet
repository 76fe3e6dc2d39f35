// The accounts that a reader doesn't want suggested, and the routes that show and edit them.
// Accounts are stored by their members' ids, so an exclusion doesn't pass to whoever takes a name.
import error
import json { Json }
import server/http { Request, Response, SignedIn }
import server/members { Members }
import server/private_rows { Private }
import server/verbs { Verbs }
import ./access { Viewer }
import ./accounts
import ./state { database, Exclusions, State }

pub fn add_routes(edit router: http.Router<Text>) {
  router.read("GET /exclusions", list)
  router.write("PUT /exclusions/:name", put_one)
  router.write("DELETE /exclusions/:name", delete_one)
}

const max_exclusions = 1_000

// Returns the names of the accounts that the reader has excluded, in order.
pub fn of(state: State, directory: Members, viewer: Viewer) -> List<Text> {
  claim every name: Text { result.has(name) == has_name(name, state, directory, viewer) }
  claim result.is_sorted()

  accounts.names_of(ids_of(state, directory, viewer), directory)
}

// Leaves out any account that has left.
fn ids_of(state: State, directory: Members, viewer: Viewer) -> Set<Text> {
  claim every account: Text {
    result.has(account)
      == (is_stored(account, state, viewer) and directory.get(account) is not none)
  }

  stored = state.exclusions.get(viewer.id()) else return Set()
  Set.of(viewer.open(stored).accounts).filter(account => directory.get(account) is not none)
}

// Whether the reader has excluded the member who has that name now.
pub spec fn has_name(name: Text, state: State, directory: Members, viewer: Viewer) -> Bool {
  any account: Text {
    is_stored(account, state, viewer) and directory.get(account)?.name == name
  }
}

spec fn is_stored(account: Text, state: State, viewer: Viewer) -> Bool {
  state.exclusions.row(viewer.id()) is some(stored)
    and viewer.sees(stored) is some(exclusions)
    and exclusions.accounts.has(account)
}

// Replaces the reader's exclusions.
fn save(edit state: State, reader: Str, excluded: Set<Text>) {
  claim fails == (excluded.has(reader) or excluded.size > 1_000)
  claim if succeeds {
    state.exclusions.row(reader) == Private(reader, Exclusions { accounts: excluded.keys() })
  }

  // No follow, pin, draft, post or timeline changes.
  claim identical(state, State { ..old state, exclusions: state.exclusions })

  if excluded.has(reader) {
    fail error.conflict("You can't exclude yourself.", code: "self_exclusion")
  }

  if excluded.size > max_exclusions {
    fail error.conflict("You can exclude 1,000 accounts.", code: "too_many_exclusions")
  }

  state.exclusions.put(reader, Private(reader, Exclusions { accounts: excluded.keys() }))
}

data ExclusionsResponse is Json { accounts: List<Text> }

fn list(caller: SignedIn<Text>, request: Request) -> ExclusionsResponse {
  directory = database.members()
  database.read(request, state => {
    ExclusionsResponse { accounts: of(state, directory, access.viewer_for(caller)) }
  })
}

fn put_one(caller: SignedIn<Text>, request: Request, name: Str) -> Response {
  viewer = access.viewer_for(caller)
  database.write(request, caller, (state, tx) => {
    var excluded = ids_of(state, tx.members, viewer)
    excluded.add(accounts.named(tx.members, name).id)
    save(edit state, tx.user_id, excluded)
    http.empty(204)
  })
}

fn delete_one(caller: SignedIn<Text>, request: Request, name: Str) -> Response {
  viewer = access.viewer_for(caller)
  database.write(request, caller, (state, tx) => {
    var excluded = ids_of(state, tx.members, viewer)
    if not excluded.swap_remove(accounts.named(tx.members, name).id) { fail error.not_found() }
    save(edit state, tx.user_id, excluded)
    http.empty(204)
  })
}
