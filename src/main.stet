// A link-sharing service that suggests who is worth following. NOTES.md has the rules that must
// always hold, and README.md says what checks each.

import cores
import settings
import system
import server/auth
import server/config
import server/http
import server/members
import server/private_rows
import server/saved_state
import server/slots
import ./access
import ./accounts
import ./comparison_route
import ./drafts
import ./exclusions
import ./follows
import ./history
import ./join_code
import ./posts
import ./preferences
import ./redundancy_route
import ./refusals
import ./state { database }
import ./suggestion_route
import ./switching
import ./timeline

// A private row can only be read for its owner, once they've signed in or in a change that's made
// for them. That takes this claim and those in access.stet. It doesn't hide a row's key, so a route
// has to narrow each walk itself.
claim never uses private_rows.read_as except [access.viewer_for, access.writer_for]

// Only the upgrade of old data makes a change for a member who didn't ask for it.
claim never uses saved_state.Tx.act_for except [exclusions.upgrade_old_data]

// Any code can search an index, so what's copied into one is no longer private.
claim never uses private_rows.Private.read_for_index except [state.ArrivalIndexes.add_keys]

// Nobody becomes a member until their own request has passed the check of the join code.
// package.stet rules out the library's other ways to add one.
claim before members.sign_up_by_name(request, _) inside accounts.join {
  join_code.JoinCode.check(_, request) returned _
}

// Whichever route reads the whole month, it holds a slot meanwhile.
claim before history.History.carried(_) inside slots.try_run { true }

fn add_routes(edit router: http.Router<Text>) {
  accounts.add_routes(edit router)
  comparison_route.add_routes(edit router)
  drafts.add_routes(edit router)
  exclusions.add_routes(edit router)
  follows.add_routes(edit router)
  posts.add_routes(edit router)
  preferences.add_routes(edit router)
  redundancy_route.add_routes(edit router)
  suggestion_route.add_routes(edit router)
  switching.add_routes(edit router)
  timeline.add_routes(edit router)
  router.health("/healthz", () => true)
}

fn sign_in(request: http.SignInRequest) -> auth.SignIn<Text> {
  members.identify_caller(request, database.members())
}

// HOSTS lists the names that the server answers to, and DATA is the folder for its data. If
// JOIN_CODE is set, it's needed to join.
fn main() {
  system.private_file_modes()  // so that this machine's other users can't read what it saves
  host = settings.host("HOST") else "127.0.0.1"
  port = settings.port("PORT") else 8080

  http_config = http.Config {
    max_body: 65_536,
    logged_params: ["id"],  // Not :name, since whom a reader follows is private.
  }

  // Check the settings first, since opening the data may upgrade it, and that can't be undone.
  http_config.validate(host)
  code = join_code.from_settings()
  store = database.open()
  operator = store.operator()
  with saved_state.Store = take store, settings.Given = settings.give(code) {
    exclusions.upgrade_old_data(operator)

    // Up to four cores serve requests. They share what's provided above, and each has its own
    // copy of anything that's created inside this call.
    cores.each(config.core_count(port), _ => {
      http.serve(
        host,
        port,
        http_config,
        sign_in,
        refusals.respond,
        add_routes,
        store: database.upkeep(),
      )
    })
  }
}
