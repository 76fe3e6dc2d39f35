// The route that makes a reader's follows exactly their draft, and lists the ones that they had, so
// that switching again goes back.
import error
import json { Json }
import server/http { Request, Response, SignedIn }
import server/members { Members }
import server/private_rows { Private }
import server/verbs { Verbs }
import ./access { Viewer }
import ./accounts
import ./drafts
import ./follows
import ./refusals
import ./state { database, Draft, Follow, State }

pub fn add_routes(edit router: http.Router<Text>) {
  router.write("POST /draft/switch", post_switch)
}

data Switched is Json { added: List<Text>, dropped: List<Text> }

// It's all one change, so no crash or post can come between its edits.
fn post_switch(caller: SignedIn<Text>, request: Request) -> Response {
  database.write(request, caller, (state, tx) => {
    http.json_of(200, switch(edit state, tx.members, access.writer_for(tx)))
  })
}

fn switch(edit state: State, directory: Members, viewer: Viewer) -> Switched {
  claim if succeeds {
    is_switch(old state, state, directory, viewer)
  } else {
    identical(state, old state)
  }

  // It's refused only at the limits on follows and followers.
  claim fails
    == (drafts.of(old state, directory, viewer).size > 1_000 or any account: Text {
      drafts.is_on_draft(account, old state, directory, viewer)
        and not follows.has_follow(old state, directory, viewer.id(), account)
        and (old state).follows.count_by(it => it.account, account) >= 10_000
    })

  // No pin is dropped, unpinned or made.
  claim every account: Text {
    follows.has_pin(state, viewer.id(), account) == follows.has_pin(old state, viewer.id(), account)
  }

  // No earlier post comes or goes.
  claim identical(state, State { ..old state, follows: state.follows, drafts: state.drafts })

  reader = viewer.id()
  (former, draft) = (follows.ids_of(state, directory, reader), drafts.of(state, directory, viewer))
  if draft.size > follows.max_follows { fail follows.too_many_follows() }

  (added, dropped) = (draft.difference(former), former.difference(draft))
  full = added.filter(account => not follows.has_room_for_follower(state, account))
  if accounts.names_of(full, directory).first() is some(name) {
    refusal = error.conflict(code: "too_many_followers")
    fail refusals.naming(name, `{account} has 10,000 followers, and no room for another.`, refusal)
  }

  prove every account in added { not full.has(account) }
  prove every account in added { state.follows.count_by(it => it.account, account) < 10_000 }
  for account in dropped {
    invariant every other: Text {
      state.follows.row((reader, other))
        == if dropped.has(other) and not _rest.has(other) {
          none
        } else {
          (old state).follows.row((reader, other))
        }
    }

    state.follows.remove((reader, account))
  }

  spec kept = state.follows
  for account in added {
    invariant every other: Text {
      state.follows.row((reader, other))
        == if added.has(other) and not _rest.has(other) {
          some(Private(reader, Follow { is_pinned: false }))
        } else {
          kept.row((reader, other))
        }
    }

    state.follows.put((reader, account), Private(reader, Follow { is_pinned: false }))
  }

  state.drafts.put(reader, Private(reader, Draft { listed: former.keys() }))
  prove every account: Text {
    drafts.is_listed(account, state, viewer) == former.has(account)
  }

  Switched {
    added: accounts.names_of(added, directory),
    dropped: accounts.names_of(dropped, directory),
  }
}

// Whether the reader now follows just their draft, and has listed just their former follows. A
// follow that's kept is as it was, a new one isn't pinned, and those of accounts that have left are
// ignored.
spec fn is_switch(before: State, after: State, directory: Members, viewer: Viewer) -> Bool {
  reader = viewer.id()
  follows_draft = every account: Text {
    (was, now) = (before.follows.row((reader, account)), after.follows.row((reader, account)))
    if directory.get(account) is none {
      now == was
    } else if not drafts.is_on_draft(account, before, directory, viewer) {
      now is none
    } else if was is none {
      now == Private(reader, Follow { is_pinned: false })
    } else {
      now == was
    }
  }

  follows_draft and every account: Text {
    drafts.is_listed(account, after, viewer)
      == follows.has_follow(before, directory, reader, account)
  }
}

// Nothing changes between the two, so they have the same members.
pub proof fn two_switches_restore(
  first: State,
  second: State,
  third: State,
  directory: Members,
  viewer: Viewer,
) {
  require is_switch(first, second, directory, viewer), is_switch(second, third, directory, viewer)

  claim every account: Text {
    follows.has_follow(third, directory, viewer.id(), account)
        == follows.has_follow(first, directory, viewer.id(), account)
      and follows.has_pin(third, viewer.id(), account)
        == follows.has_pin(first, viewer.id(), account)
  }
}
