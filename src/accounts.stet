// Signing up, logging in and leaving.
import error
import settings
import server/account
import server/http { Anyone, NoLimit, Request, Response, SignedIn }
import server/members
import server/verbs { Verbs }
import ./join_code { JoinCode }
import ./state { database, State }

pub fn add_routes(edit router: http.Router<Text>) {
  router.write("POST /logout", log_out)

  // These hash a password, so they get a longer time limit.
  router.with(members.slow, group => {
    group.write("POST /join", join)
    group.write("POST /login", log_in)
    group.write("DELETE /me", leave)
  })

  database.background(edit router, operator => {
    members.clean_up_removed(operator, database, State.remove_some_of_member)
  })
}

// A name is only a handle here, so one that looks like an email address needn't be confirmed.
pub fn find(directory: members.Members, name: Str) -> members.Member? {
  directory.any_by_name(name)
}

// Fails with 404 if there's no such account.
pub fn named(directory: members.Members, name: Str) -> members.Member {
  error.found(find(directory, name))
}

// A stored list keeps the ids of those who have left, until its reader next edits it.
pub fn still_members(ids: [Text], directory: members.Members) -> Set<Text> {
  claim every id: Text {
    result.has(id) == (ids.has(id) and directory.get(id) is not none)
  }

  Set.of(ids).filter(id => directory.get(id) is not none)
}

// Returns the names of those who haven't left, in order.
pub fn names_of(ids: Set<Text>, directory: members.Members) -> List<Text> {
  claim every name: Text {
    result.has(name) == any id in ids { directory.get(id)?.name == name }
  }

  claim every id in ids {
    if directory.get(id) is some(member) { result.has(member.name) }
  }

  claim result.is_sorted()

  ids.filter_map(id => directory.get(id)?.name).sorted()
}

// server/members limits these two itself.
fn join(_: Anyone<NoLimit>, request: Request) -> Response {
  // The code comes first, or a 409 would tell a stranger which names are taken.
  settings.Given<JoinCode>.get().check(request)
  members.sign_up_by_name(request, database)
}

fn log_in(_: Anyone<NoLimit>, request: Request) -> Response {
  members.log_in_by_name(request, database)
}

fn log_out(caller: SignedIn<Text>, request: Request) -> Response {
  members.log_out(request, caller, database)
}

// Ten minutes after logging in, a member has to send their password to do this.
fn leave(caller: SignedIn<Text>, request: Request) -> Response {
  password = account.password_if_sent(request)
  members.delete_account(request, caller, password, database, password_grace: 600s)
}
