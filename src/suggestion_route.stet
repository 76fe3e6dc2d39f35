// The route that shows a reader their suggested list, beside the one that they have.
import json { Json }
import server/http { Request, SignedIn }
import server/verbs { Verbs }
import ./coverage
import ./month { Month, route_options }
import ./period { day_count, Period }
import ./suggestion { Pick }
import ./topics { Topic }
import ./totals { Totals }

pub fn add_routes(edit router: http.Router<Text>) {
  router.with(route_options, group => group.read("GET /suggestion", show))
}

pub data SuggestedAccount is Json {
  account: Text,
  pinned: Bool,
  followed: Bool,
  posts: Int,
  gain: Int,
}

pub data SuggestionResponse is Json {
  period: Period,
  topics: List<Topic>,
  daily_limit: Int,
  over_limit: Bool,
  accounts: List<SuggestedAccount>,
  current: Totals,
  suggested: Totals,
}

pub spec fn SuggestionResponse.list(self) -> [Text] {
  @accounts.map(suggested => suggested.account)
}

fn show(caller: SignedIn<Text>, request: Request) -> SuggestionResponse {
  Month.advise(caller, request, (month, _, _, _) => suggestion_for(month))
}

pub fn suggestion_for(month: Month) -> SuggestionResponse {
  claim suggestion.is_built_greedily(result.list(), month.candidates(), month.wishes())
  claim every i, suggested in result.accounts {
    suggested.gain == suggestion.gain_by(suggested.account, result.list()[..i], month.candidates())
  }

  claim result.suggested.coverage
    == coverage.coverage_of(month.stories, result.list(), month.period.start)
  claim result.current.coverage
    == coverage.coverage_of(month.stories, month.current_list().keys(), month.period.start)

  claim result.accounts.sum(suggested => suggested.gain) == result.suggested.coverage

  // No pin is dropped, and the reader isn't told to follow themselves.
  claim every follow in month.follows {
    if follow.pinned { result.list().has(follow.account) }
  }

  claim if result.list().has(month.reader) { month.pins().has(month.reader) }

  // Only a pin could bring in an account that's excluded or has no room, and neither can be pinned.
  claim every account in month.passed_over {
    result.list().has(account) == month.pins().has(account)
  }

  // No day is over the reader's limit unless the reply says so, and then their pins alone pass it.
  claim result.over_limit == any day in 0..day_count {
    month.candidates().posts_on(day, result.list()) > month.wanted.daily_limit
  }

  claim every day in 0..day_count {
    month.candidates().posts_on(day, result.list())
      <= max(month.wanted.daily_limit, month.candidates().posts_on(day, month.pins()))
  }

  among = month.candidates()
  picks = suggestion.suggest(among, month.wishes())
  (list, accounts) = (picks.map(pick => pick.account), picks.map(pick => describe(month, pick)))
  prove list == suggestion.names_of(picks) and accounts.map(suggested => suggested.account) == list
  prove every i, pick in picks {
    pick.gain == suggestion.gain_by(pick.account, list[..i], among)
  }

  prove every account in month.pins() { list.has(account) }
  suggested = totals.of(list, among)
  SuggestionResponse {
    period: month.period,
    topics: month.wanted.topics,
    daily_limit: month.wanted.daily_limit,
    over_limit: suggested.busiest_day > month.wanted.daily_limit,
    accounts,
    current: totals.of(month.current_list().keys(), among),
    suggested,
  }
}

fn describe(month: Month, pick: Pick) -> SuggestedAccount {
  claim result.account == pick.account and result.gain == pick.gain

  follow = month.follows.first_where(follow => follow.account == pick.account)
  SuggestedAccount {
    account: pick.account,
    pinned: follow?.pinned == true,
    followed: follow is not none,
    posts: pick.posts.sum(),
    gain: pick.gain,
  }
}
