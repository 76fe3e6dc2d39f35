// The route that makes a reader's follows exactly their draft, and lists the ones that they had, so
// that switching again goes back.
import error
import json { Json }
import server/http { Request, Response, SignedIn }
import server/members { Members }
import server/private_rows { Private }
import server/verbs { Verbs }
import ./access { Viewer }
import ./accounts
import ./drafts
import ./follows
import ./refusals
import ./state { database, Draft, Follow, State }

pub fn add_routes(edit router: http.Router<Text>) {
  router.with_errors(refusals.respond, group => group.write("POST /draft/switch", post_switch))
}

data Switched is Json { added: List<Text>, dropped: List<Text> }

// It's all one change, so no crash or post can come between its edits.
fn post_switch(caller: SignedIn<Text>, request: Request) -> Response {
  viewer = access.viewer_for(caller)
  database.write(request, caller, (state, tx) => {
    if viewer.id() != tx.user_id { panic("a change is made for its caller") }
    http.json_of(200, switch(edit state, tx.members, viewer))
  })
}

fn switch(edit state: State, directory: Members, viewer: Viewer) -> Switched {
  reader = viewer.id()
  (former, draft) = (follows.ids_of(state, directory, reader), drafts.of(state, directory, viewer))
  if draft.size > follows.max_follows { fail follows.too_many_follows() }

  (added, dropped) = (draft.difference(former), former.difference(draft))
  full = added.filter(account => not follows.has_room_for_follower(state, account))
  if accounts.names_of(full, directory).first() is some(name) {
    refusal = error.conflict(code: "too_many_followers")
    fail refusals.naming(name, `{account} has 10,000 followers, and no room for another.`, refusal)
  }

  for account in dropped { state.follows.remove((reader, account)) }
  for account in added {
    state.follows.put((reader, account), Private(reader, Follow { is_pinned: false }))
  }

  state.drafts.put(reader, Private(reader, Draft { listed: former.keys() }))
  Switched {
    added: accounts.names_of(added, directory),
    dropped: accounts.names_of(dropped, directory),
  }
}
