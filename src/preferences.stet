// The routes for what a reader wants from their suggestions.
import json { Json }
import server/http { Request, Response, SignedIn }
import server/private_rows { Private }
import server/verbs { Verbs }
import ./access { Viewer }
import ./state { DailyLimit, database, Preferences, State }
import ./topics { Topic, TypedTopic }

pub fn add_routes(edit router: http.Router<Text>) {
  router.read("GET /preferences", show)
  router.write("PUT /preferences", set)
}

const default_daily_limit = 20

pub fn of(state: State, viewer: Viewer) -> Preferences {
  claim are_preferences_of(viewer.id(), result, state)

  stored = state.preferences.get(viewer.id())
    else return Preferences { topics: [], daily_limit: default_daily_limit }

  viewer.open(stored)
}

pub spec fn are_preferences_of(reader: Str, preferences: Preferences, state: State) -> Bool {
  stored = state.preferences.row(reader)
    else return preferences.topics.is_empty() and preferences.daily_limit == 20
  stored == Private(reader, preferences)
}

data PreferencesResponse is Json { topics: List<Topic>, daily_limit: DailyLimit }

fn show(caller: SignedIn<Text>, request: Request) -> PreferencesResponse {
  preferences = database.read(request, state => of(state, access.viewer_for(caller)))
  PreferencesResponse { topics: preferences.topics, daily_limit: preferences.daily_limit }
}

type WantedTopics = List<TypedTopic> where it.size <= 100
data NewPreferences is Json { topics: WantedTopics, daily_limit: DailyLimit }

fn set(caller: SignedIn<Text>, request: Request, new: NewPreferences) -> Response {
  preferences = Preferences { topics: topics.normalize(new.topics), daily_limit: new.daily_limit }
  database.write(request, caller, (state, tx) => {
    state.preferences.put(tx.user_id, Private(tx.user_id, preferences))
    http.empty(204)
  })
}
