// A reader's draft, which is the accounts that they've listed plus whatever they have pinned, and
// the routes that show and edit it. Accounts are known by their members' ids here.
import error
import json { Json }
import system
import server/http { Request, Response, SignedIn }
import server/members { Members }
import server/private_rows { Private }
import server/verbs { Verbs }
import ./access { Viewer }
import ./accounts
import ./draft_advice { DraftResponse }
import ./follows
import ./month { Month, route_options }
import ./refusals
import ./state { database, Draft, State }

pub fn add_routes(edit router: http.Router<Text>) {
  router.with(route_options, group => group.read("GET /draft", show))

  // A name has up to 64 bytes, and JSON may spend six on each. Working out the suggestion takes the
  // memory that any advice does. The time limit is the usual one, but setting it keeps a busy core
  // from stopping that work at 250 ms of CPU time.
  for_copies = http.Options { max_body: 1 << 20, memory: system.no_limit, time_limit: 30s }
  router.with(for_copies, group => group.write("PUT /draft", put_all))

  router.write("PUT /draft/:name", put_one)
  router.write("DELETE /draft/:name", delete_one)
}

pub fn of(state: State, directory: Members, viewer: Viewer) -> Set<Text> {
  claim every account: Text {
    result.has(account) == is_on_draft(account, state, directory, viewer)
  }

  var draft = listed_by(state, directory, viewer)
  for account in follows.ids_of(state, directory, viewer.id()) {
    if follows.is_pinned(state, viewer, account) { draft.add(account) }
  }

  draft
}

// Returns the names of the draft's accounts, in order.
pub fn names_on(state: State, directory: Members, viewer: Viewer) -> List<Text> {
  claim every name: Text {
    result.has(name) == any account: Text {
      is_on_draft(account, state, directory, viewer) and directory.get(account)?.name == name
    }
  }

  accounts.names_of(of(state, directory, viewer), directory)
}

fn listed_by(state: State, directory: Members, viewer: Viewer) -> Set<Text> {
  claim every account: Text {
    result.has(account)
      == (is_listed(account, state, viewer) and directory.get(account) is not none)
  }

  stored = state.drafts.get(viewer.id()) else return Set()
  accounts.still_members(viewer.open(stored).listed, directory)
}

pub spec fn is_on_draft(account: Text, state: State, directory: Members, viewer: Viewer) -> Bool {
  directory.get(account) is not none
    and (is_listed(account, state, viewer) or follows.has_pin(state, viewer.id(), account))
}

pub spec fn is_listed(account: Text, state: State, viewer: Viewer) -> Bool {
  state.drafts.row(viewer.id()) is some(stored)
    and viewer.sees(stored) is some(draft)
    and draft.listed.has(account)
}

// Replaces what the reader has listed.
fn save_listed(edit state: State, viewer: Viewer, listed: Set<Text>) {
  claim fails == (listed.has(viewer.id()) or listed.size > 1_000)
  claim if succeeds {
    state.drafts.row(viewer.id()) == Private(viewer.id(), Draft { listed: listed.keys() })
  }

  // No follow, pin, post or timeline changes.
  claim identical(state, State { ..old state, drafts: state.drafts })

  reader = viewer.id()
  if listed.has(reader) { fail follows.self_follow() }
  if listed.size > follows.max_follows { fail follows.too_many_follows() }
  state.drafts.put(reader, Private(reader, Draft { listed: listed.keys() }))
}

// A request may send many names, so the refusal says which one is unknown.
fn id_of(name: Str, directory: Members) -> Text {
  account = accounts.find(directory, name) else {
    unknown = error.new(404, code: "not_found")
    fail refusals.naming(name, `No account is named {account}.`, unknown)
  }

  account.id
}

// `?list=draft` asks about the reader's draft, in place of another route's usual list.
pub type ListName = draft
pub data ListQuery { list: ListName? = none }
pub ListQuery is http.Query { null_is_none = false }

fn show(caller: SignedIn<Text>, request: Request) -> DraftResponse {
  Month.advise(caller, request, (month, state, directory, viewer) => {
    draft_advice.judge(month, names_on(state, directory, viewer))
  })
}

type Source = suggestion | current
data NewDraft is Json { accounts: List<Text>? = none, from: Source? = none }

fn put_all(caller: SignedIn<Text>, request: Request, new: NewDraft) -> Response {
  match (new.accounts, new.from) {
    (some(names), none) => put_listed(caller, request, (_, directory, _) => {
      Set.of(Set.of(names).map(name => id_of(name, directory)))
    })
    (none, some(:current)) => put_listed(caller, request, (state, directory, viewer) => {
      follows.ids_of(state, directory, viewer.id())
    })
    (none, some(:suggestion)) => Month.save_suggestion(caller, request, suggested => {
      put_listed(caller, request, (_, _, _) => suggested)
    })
    else => fail error.bad_request("Send either `accounts` or `from`.")
  }
}

// Replaces what's listed with what `choose` returns, in the same change.
inline fn put_listed(
  caller: SignedIn<Text>,
  request: Request,
  choose: pure fn(State, Members, Viewer) -> Set<Text> fails error.Error,
) -> Response {
  database.write(request, caller, (state, tx) => {
    viewer = access.writer_for(tx)
    save_listed(edit state, viewer, choose(state, tx.members, viewer))
    http.empty(204)
  })
}

fn put_one(caller: SignedIn<Text>, request: Request, name: Str) -> Response {
  database.write(request, caller, (state, tx) => {
    viewer = access.writer_for(tx)
    var listed = listed_by(state, tx.members, viewer)
    listed.add(id_of(name, tx.members))
    save_listed(edit state, viewer, listed)
    http.empty(204)
  })
}

fn delete_one(caller: SignedIn<Text>, request: Request, name: Str) -> Response {
  database.write(request, caller, (state, tx) => {
    viewer = access.writer_for(tx)
    account = id_of(name, tx.members)
    if follows.is_pinned(state, viewer, account) {
      fail error.conflict("A pinned account is on your draft until you unpin it.", code: "pinned")
    }

    var listed = listed_by(state, tx.members, viewer)
    if not listed.swap_remove(account) { fail error.not_found("That isn't on your draft.") }
    save_listed(edit state, viewer, listed)
    http.empty(204)
  })
}
