// The routes for whom a reader follows, and which of those they've pinned.
import error
import json { Json }
import server/http { Request, Response, SignedIn }
import server/members { Members }
import server/private_rows { Private }
import server/verbs { Verbs }
import ./access { Viewer }
import ./accounts
import ./exclusions
import ./state { database, Follow, State }

pub fn add_routes(edit router: http.Router<Text>) {
  router.read("GET /follows", list)
  router.write("PUT /follows/:name", follow)
  router.write("DELETE /follows/:name", unfollow)
}

pub const max_follows = 1_000

// A post is delivered to all of its account's followers in one change, which other writers wait
// for.
const max_followers = 10_000

pub data Followed is Json { account: Text, pinned: Bool }

// Returns the reader's follows in the order of their names.
pub fn of(state: State, directory: Members, viewer: Viewer) -> List<Followed> {
  claim are_follows_of(viewer.id(), result, state, directory)

  var follows = List<Followed>()
  for row in state.follows.all().under(viewer.id()) {
    invariant every followed in follows {
      any account: Text {
        matches_row(followed, (viewer.id(), account), state, directory)
      }
    }

    invariant every account: Text {
      key = (viewer.id(), account)
      if state.follows.row(key) is not none
          and directory.get(account) is not none
          and not _rest.rows_left().has(key) {
        any followed in follows { matches_row(followed, key, state, directory) }
      }
    }

    // A member's rows are deleted soon after they leave, but not at once.
    account = directory.get(row.key().1) else continue
    follows.push(Followed { account: account.name, pinned: viewer.open(row.value()).is_pinned })
  }

  follows.sorted_by(followed => followed.account[..])
}

// Whether these are the reader's own follows and pins, and all of them whose accounts haven't left.
pub spec fn are_follows_of(
  reader: Str,
  follows: [Followed],
  state: State,
  directory: Members,
) -> Bool {
  invents_none = every followed in follows {
    any account: Text { matches_row(followed, (reader, account), state, directory) }
  }

  invents_none and every account: Text {
    if state.follows.row((reader, account)) is not none and directory.get(account) is not none {
      any followed in follows { matches_row(followed, (reader, account), state, directory) }
    }
  }
}

spec fn matches_row(
  followed: Followed,
  key: (Text, Text),
  state: State,
  directory: Members,
) -> Bool {
  state.follows.row(key) == Private(key.0, Follow { is_pinned: followed.pinned })
    and directory.get(key.1)?.name == followed.account
}

// Returns the ids of the accounts that the reader follows, other than any that have left.
pub fn ids_of(state: State, directory: Members, reader: Str) -> Set<Text> {
  claim every account: Text {
    result.has(account) == has_follow(state, directory, reader, account)
  }

  var ids = Set<Text>()
  for row in state.follows.all().under(reader) {
    invariant every account: Text {
      ids.has(account)
        == (has_follow(state, directory, reader, account)
          and not _rest.rows_left().has((reader, account)))
    }

    account = row.key().1
    if directory.get(account) is not none { ids.add(account) }
  }

  ids
}

pub fn is_pinned(state: State, viewer: Viewer, account: Str) -> Bool {
  claim result == has_pin(state, viewer.id(), account)

  state.follows.get((viewer.id(), account)) is some(stored) and viewer.open(stored).is_pinned
}

pub spec fn has_follow(state: State, directory: Members, reader: Str, account: Str) -> Bool {
  state.follows.row((reader, account)) is not none and directory.get(account) is not none
}

pub spec fn has_pin(state: State, reader: Str, account: Str) -> Bool {
  state.follows.row((reader, account)) == Private(reader, Follow { is_pinned: true })
}

pub fn has_room_for_follower(state: State, account: Str) -> Bool {
  state.follows.count_by(it => it.account, account) < max_followers
}

// Returns the names of those among these accounts that have no room for the reader.
pub fn full_for(reader: Str, among: Set<Text>, state: State, directory: Members) -> Set<Text> {
  claim every name: Text {
    result.has(name) == any account in among {
      is_full_for(reader, account, state) and directory.get(account)?.name == name
    }
  }

  full = among.filter(account => {
    not has_room_for_follower(state, account) and not state.follows.has((reader, account))
  })

  Set.of(accounts.names_of(full, directory))
}

pub spec fn is_full_for(reader: Str, account: Str, state: State) -> Bool {
  state.follows.row((reader, account)) is none
    and state.follows.count_by(it => it.account, account) >= 10_000
}

pub fn self_follow() -> error.Error {
  error.conflict("You can't follow yourself.", code: "self_follow")
}

pub fn too_many_follows() -> error.Error {
  error.conflict("You can follow 1,000 accounts.", code: "too_many_follows")
}

data FollowsResponse is Json { follows: List<Followed> }

fn list(caller: SignedIn<Text>, request: Request) -> FollowsResponse {
  directory = database.members()
  database.read(request, state => {
    FollowsResponse { follows: of(state, directory, access.viewer_for(caller)) }
  })
}

// `pinned` has no default, so that following an account again can't unpin it by accident.
data NewFollow is Json { pinned: Bool }

fn follow(caller: SignedIn<Text>, request: Request, name: Str, new: NewFollow) -> Response {
  database.write(request, caller, (state, tx) => {
    account = accounts.named(tx.members, name)
    save_follow(edit state, access.writer_for(tx), account.id, Follow { is_pinned: new.pinned })
    http.empty(204)
  })
}

fn save_follow(edit state: State, viewer: Viewer, account: Str, row: Follow) {
  reader = viewer.id()
  if account == reader { fail self_follow() }
  if row.is_pinned and exclusions.is_excluded(state, viewer, account) {
    fail error.conflict("You can't pin an account that you've excluded.", code: "excluded")
  }

  if not state.follows.has((reader, account)) {
    if state.follows.count_under(reader) >= max_follows { fail too_many_follows() }
    if not has_room_for_follower(state, account) {
      fail error.conflict("An account can have 10,000 followers.", code: "too_many_followers")
    }
  }

  state.follows.put((reader, account), Private(reader, row))
}

fn unfollow(caller: SignedIn<Text>, request: Request, name: Str) -> Response {
  database.write(request, caller, (state, tx) => {
    viewer = access.writer_for(tx)
    key = (viewer.id(), accounts.named(tx.members, name).id)
    if not state.follows.has(key) { fail error.not_found() }
    state.follows.remove(key)
    http.empty(204)
  })
}
