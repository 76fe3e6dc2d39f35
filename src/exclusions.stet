// The accounts that a reader doesn't want suggested, and the routes that show and edit them.
// Accounts are stored by their members' ids, so an exclusion doesn't pass to whoever takes a name.
import error
import json { Json }
import server/http { Request, Response, SignedIn }
import server/members { Members }
import server/private_rows { Private }
import server/rules
import server/saved_state { Operator }
import server/verbs { Verbs }
import ./access { Viewer }
import ./accounts
import ./follows
import ./state { database, Exclusions, State }

pub fn add_routes(edit router: http.Router<Text>) {
  router.read("GET /exclusions", list)
  router.write("PUT /exclusions/:name", put_one)
  router.write("DELETE /exclusions/:name", delete_one)
}

const max_exclusions = 1_000

// Returns the names of the accounts that the reader has excluded, in order.
pub fn of(state: State, directory: Members, viewer: Viewer) -> List<Text> {
  claim every name: Text {
    result.has(name) == has_exclusion_named(name, state, directory, viewer)
  }

  claim result.is_sorted()

  accounts.names_of(ids_of(state, directory, viewer), directory)
}

// Leaves out any account that has left.
fn ids_of(state: State, directory: Members, viewer: Viewer) -> Set<Text> {
  claim every account: Text {
    result.has(account)
      == (has_exclusion(account, state, viewer) and directory.get(account) is not none)
  }

  stored = state.exclusions.get(viewer.id()) else return Set()
  accounts.still_members(viewer.open(stored).accounts, directory)
}

// `account` is an id, as it is for `follows.is_pinned`.
pub fn is_excluded(state: State, viewer: Viewer, account: Text) -> Bool {
  claim result == has_exclusion(account, state, viewer)

  state.exclusions.get(viewer.id()) is some(stored) and viewer.open(stored).accounts.has(account)
}

// Whether the reader has excluded the member who has that name now.
pub spec fn has_exclusion_named(
  name: Text,
  state: State,
  directory: Members,
  viewer: Viewer,
) -> Bool {
  any account: Text {
    has_exclusion(account, state, viewer) and directory.get(account)?.name == name
  }
}

spec fn has_exclusion(account: Text, state: State, viewer: Viewer) -> Bool {
  state.exclusions.row(viewer.id()) is some(stored)
    and viewer.sees(stored) is some(exclusions)
    and exclusions.accounts.has(account)
}

// Replaces the reader's exclusions.
fn save(edit state: State, viewer: Viewer, excluded: Set<Text>) {
  claim fails
    == (excluded.has(viewer.id())
      or excluded.size > 1_000
      or any account in excluded { follows.has_pin(old state, viewer.id(), account) })

  claim if succeeds {
    state.exclusions.row(viewer.id())
      == Private(viewer.id(), Exclusions { accounts: excluded.keys() })
  }

  // No follow, pin, draft, post or timeline changes.
  claim identical(state, State { ..old state, exclusions: state.exclusions })

  reader = viewer.id()
  if excluded.has(reader) {
    fail error.conflict("You can't exclude yourself.", code: "self_exclusion")
  }

  if excluded.any(account => follows.is_pinned(state, viewer, account)) {
    fail error.conflict("You can't exclude an account until you unpin it.", code: "pinned")
  }

  if excluded.size > max_exclusions {
    fail error.conflict("You can exclude 1,000 accounts.", code: "too_many_exclusions")
  }

  state.exclusions.put(reader, Private(reader, Exclusions { accounts: excluded.keys() }))
}

// Data from an earlier release may have an account that's both pinned and excluded. This ends those
// exclusions, and has to run before any request does.
pub fn upgrade_old_data(operator: Operator) {
  for reader in database.state().exclusions.all().keys() {
    database.change(rules.no_caller(), (state, tx) => {
      tx.act_for(operator, reader)
      tx.allow_when_full()
      viewer = access.writer_for(tx)
      excluded = ids_of(state, tx.members, viewer)
      unpinned = excluded.filter(account => not follows.is_pinned(state, viewer, account))
      if unpinned.size < excluded.size { save(edit state, viewer, unpinned) }
    })
  }
}

data ExclusionsResponse is Json { accounts: List<Text> }

fn list(caller: SignedIn<Text>, request: Request) -> ExclusionsResponse {
  directory = database.members()
  database.read(request, state => {
    ExclusionsResponse { accounts: of(state, directory, access.viewer_for(caller)) }
  })
}

fn put_one(caller: SignedIn<Text>, request: Request, name: Str) -> Response {
  database.write(request, caller, (state, tx) => {
    viewer = access.writer_for(tx)
    var excluded = ids_of(state, tx.members, viewer)
    excluded.add(accounts.named(tx.members, name).id)
    save(edit state, viewer, excluded)
    http.empty(204)
  })
}

fn delete_one(caller: SignedIn<Text>, request: Request, name: Str) -> Response {
  database.write(request, caller, (state, tx) => {
    viewer = access.writer_for(tx)
    var excluded = ids_of(state, tx.members, viewer)
    if not excluded.swap_remove(accounts.named(tx.members, name).id) { fail error.not_found() }
    save(edit state, viewer, excluded)
    http.empty(204)
  })
}
