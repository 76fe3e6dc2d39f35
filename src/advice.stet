// The routes that replay last month to tell a reader who is worth following.
import json { Json }
import server/http { Request, SignedIn }
import server/members { Members }
import server/verbs { Verbs }
import ./access { Viewer }
import ./follows { Followed }
import ./history
import ./period { Period }
import ./preferences
import ./redundancy { Loss }
import ./replay { Story }
import ./state { database, State }

pub fn add_routes(edit router: http.Router<Text>) {
  router.read("GET /redundancy", show_redundancy)
}

// All that one reader's advice is worked out from.
type Month { period: Period, stories: List<Story>, follows: List<Followed> }

fn Month.load(state: State, directory: Members, viewer: Viewer, period: Period) -> Month {
  wanted = preferences.of(state, viewer)
  Month {
    period,
    stories: history.stories(state, directory, period, wanted.topics),
    follows: follows.of(state, directory, viewer),
  }
}

fn Month.current_list(self) -> Set<Text> { Set.of(@follows.map(follow => follow.account)) }

data Verdict is Json {
  account: Text,
  pinned: Bool,
  redundant: Bool,
  lost: Int,
  delayed: Int,
  on_topic: Int,
}

data RedundancyResponse is Json { period: Period, follows: List<Verdict> }

fn show_redundancy(caller: SignedIn<Text>, request: Request) -> RedundancyResponse {
  (directory, last_month) = (database.members(), period.last_month(Clock.now()))
  database.read(request, state => {
    month = Month.load(state, directory, access.viewer_for(caller), last_month)
    losses = redundancy.losses(month.stories, month.current_list(), month.period.start)
    verdicts = month.follows.map(Followed { account, pinned } => {
      loss = losses.get(account) else Loss {}
      Loss { lost, delayed, on_topic } = loss
      Verdict { account, pinned, redundant: not losses.has(account), lost, delayed, on_topic }
    })

    RedundancyResponse { period: month.period, follows: verdicts }
  })
}
