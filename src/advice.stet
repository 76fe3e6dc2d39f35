// The routes that replay last month to tell a reader who is worth following.
import json { Json }
import server/http { Request, SignedIn }
import server/members { Members }
import server/verbs { Verbs }
import ./access { Viewer }
import ./accounts { named }
import ./candidates { Candidates }
import ./comparison
import ./coverage
import ./drafts
import ./month { Month, route_options }
import ./links { Link }
import ./paging { PageSize }
import ./period { day_count, Period }
import ./redundancy { Verdict }
import ./replay { Carry, Outcome, Story }
import ./state { database, Preferences, State }
import ./suggestion { Addition, Pick, Wishes }
import ./topics { Topic }

pub fn add_routes(edit router: http.Router<Text>) {
  router.with(route_options, group => {
    group.read("GET /redundancy", show_redundancy)
    group.read("GET /suggestion", show_suggestion)
    group.read("GET /comparison", show_comparison)
    group.read("GET /draft", show_draft)
  })
}

// `?list=draft` asks about the reader's draft, in place of the route's usual list.
type ListName = draft
data ListQuery { list: ListName? = none }
ListQuery is http.Query { null_is_none = false }

data RedundancyResponse is Json { period: Period, follows: List<Verdict> }

fn show_redundancy(
  caller: SignedIn<Text>,
  request: Request,
  which: ListQuery,
) -> RedundancyResponse {
  Month.advise(caller, request, (month, state, directory, viewer) => {
    match which.list {
      some(:draft) => redundancy_of(month, Set.of(drafts.names_on(state, directory, viewer)))
      none => redundancy_of_follows(month)
    }
  })
}

fn redundancy_of_follows(month: Month) -> RedundancyResponse {
  claim result.follows.map(verdict => verdict.account) == month.current_list().keys()
  claim every verdict in result.follows {
    verdict.is_accurate(month.stories, month.current_list(), month.period.start)
  }

  redundancy_of(month, month.current_list())
}

fn redundancy_of(month: Month, list: Set<Text>) -> RedundancyResponse {
  claim result.follows.map(verdict => verdict.account) == list.keys()
  claim every verdict in result.follows {
    verdict.is_accurate(month.stories, list, month.period.start)
  }

  verdicts = redundancy.verdicts(month.stories, list, Set.of(month.pins()), month.period.start)
  RedundancyResponse { period: month.period, follows: verdicts }
}

// What a list would have sent. `stories` counts those that earn coverage.
data Totals is Json { accounts: Int, posts: Int, busiest_day: Int, stories: Int, coverage: Int }

fn totals_of(list: [Text], among: Candidates) -> Totals {
  claim result.coverage == coverage.coverage_of(among.stories, list, among.period.start)
  claim every day in 0..day_count { among.posts_on(day, list) <= result.busiest_day }
  claim any day in 0..day_count { among.posts_on(day, list) == result.busiest_day }

  posts = among.daily_posts(list)
  var offered = Set<Size>()
  for account in list {
    candidate = among.by_account.get(account) else continue
    for offer in candidate.offers { offered.add(offer.story) }
  }

  accounts = Set.of(list)
  proof coverage.only_members_matter(among.stories, list, accounts.keys(), among.period.start)
  Totals {
    accounts: list.size,
    posts: posts.sum(),
    busiest_day: posts.max() else panic("a period has days"),
    stories: offered.size,
    coverage: coverage.total(among.stories, accounts, among.period.start),
  }
}

data SuggestedAccount is Json { account: Text, pinned: Bool, followed: Bool, posts: Int, gain: Int }

data SuggestionResponse is Json {
  period: Period,
  topics: List<Topic>,
  daily_limit: Int,
  over_limit: Bool,
  accounts: List<SuggestedAccount>,
  current: Totals,
  suggested: Totals,
}

spec fn SuggestionResponse.list(self) -> [Text] { @accounts.map(suggested => suggested.account) }

fn show_suggestion(caller: SignedIn<Text>, request: Request) -> SuggestionResponse {
  Month.advise(caller, request, (month, _, _, _) => suggestion_for(month))
}

fn suggestion_for(month: Month) -> SuggestionResponse {
  claim suggestion.is_built_greedily(result.list(), month.candidates(), month.wishes())
  claim every i, suggested in result.accounts {
    suggested.gain == suggestion.gain_by(suggested.account, result.list()[..i], month.candidates())
  }

  claim result.suggested.coverage
    == coverage.coverage_of(month.stories, result.list(), month.period.start)
  claim result.current.coverage
    == coverage.coverage_of(month.stories, month.current_list().keys(), month.period.start)

  claim result.accounts.sum(suggested => suggested.gain) == result.suggested.coverage

  // No pin is dropped, and the reader isn't told to follow themselves.
  claim every follow in month.follows {
    if follow.pinned { result.list().has(follow.account) }
  }

  claim if result.list().has(month.reader) { month.pins().has(month.reader) }

  // Only a pin could bring in an account that's excluded or has no room, and neither can be pinned.
  claim every account in month.passed_over {
    result.list().has(account) == month.pins().has(account)
  }

  // No day is over the reader's limit unless the reply says so, and then their pins alone pass it.
  claim result.over_limit == any day in 0..day_count {
    month.candidates().posts_on(day, result.list()) > month.wanted.daily_limit
  }

  claim every day in 0..day_count {
    month.candidates().posts_on(day, result.list())
      <= max(month.wanted.daily_limit, month.candidates().posts_on(day, month.pins()))
  }

  among = month.candidates()
  picks = suggestion.suggest(among, month.wishes())
  (list, accounts) =
    (picks.map(pick => pick.account), picks.map(pick => describe_pick(month, pick)))
  prove list == suggestion.names_of(picks) and accounts.map(suggested => suggested.account) == list
  prove every i, pick in picks {
    pick.gain == suggestion.gain_by(pick.account, list[..i], among)
  }

  prove every account in month.pins() { list.has(account) }
  suggested = totals_of(list, among)
  SuggestionResponse {
    period: month.period,
    topics: month.wanted.topics,
    daily_limit: month.wanted.daily_limit,
    over_limit: suggested.busiest_day > month.wanted.daily_limit,
    accounts,
    current: totals_of(month.current_list().keys(), among),
    suggested,
  }
}

fn describe_pick(month: Month, pick: Pick) -> SuggestedAccount {
  claim result.account == pick.account and result.gain == pick.gain

  follow = month.follows.first_where(follow => follow.account == pick.account)
  SuggestedAccount {
    account: pick.account,
    pinned: follow?.pinned == true,
    followed: follow is not none,
    posts: pick.posts.sum(),
    gain: pick.gain,
  }
}

data DraftAccount is Json { account: Text, pinned: Bool, followed: Bool }

data DraftResponse is Json {
  period: Period,
  daily_limit: Int,
  accounts: List<DraftAccount>,
  current: Totals,
  draft: Totals,
  days_over: Int,
  could_add: List<Addition>,
}

const max_additions = 10

fn show_draft(caller: SignedIn<Text>, request: Request) -> DraftResponse {
  Month.advise(caller, request, (month, state, directory, viewer) => {
    judge(month, drafts.names_on(state, directory, viewer))
  })
}

fn judge(month: Month, draft: [Text]) -> DraftResponse {
  claim result.accounts.map(entry => entry.account) == draft
  claim result.draft.coverage == coverage.coverage_of(month.stories, draft, month.period.start)
  claim result.current.coverage
    == coverage.coverage_of(month.stories, month.current_list().keys(), month.period.start)

  claim result.days_over == month.candidates().count_days_over(draft, month.wanted.daily_limit)
  claim suggestion.are_best_additions(
    result.could_add,
    draft,
    month.candidates(),
    month.wishes(),
    10,
  )
  claim every addition in result.could_add { not month.passed_over.has(addition.account) }

  (among, pins, current) = (month.candidates(), Set.of(month.pins()), month.current_list())
  DraftResponse {
    period: month.period,
    daily_limit: month.wanted.daily_limit,
    accounts: draft.map(account => {
      DraftAccount { account, pinned: pins.has(account), followed: current.has(account) }
    }),
    current: totals_of(current.keys(), among),
    draft: totals_of(draft, among),
    days_over: among.days_over(draft, month.wanted.daily_limit),
    could_add: suggestion.best_additions(draft, among, month.wishes(), max_additions),
  }
}

// `from` is the `next` of the page before, which is a story's id.
data ComparisonQuery is http.Query {
  outcome: Outcome? = none,
  on_topic: Bool? = none,
  from: Text? = none,
  limit: PageSize = 50,
}

data Delivery is Json { at: Moment, via: Text }

data ComparedStory {
  story: Text,
  link: Link,
  on_topic: Bool,
  outcome: Outcome,
  current: Delivery?,
  suggested: Delivery?,
}

ComparedStory is Json { writes_null = true }

data Counts is Json { earlier: Int, later: Int, never: Int, new: Int, same: Int }

data ComparisonResponse {
  period: Period,
  current: List<Text>,
  suggested: List<Text>,
  counts: Counts,
  stories: List<ComparedStory>,
  next: Text?,
}

ComparisonResponse is Json { writes_null = true }

// The newest stories come first. `counts` covers every page and every outcome.
fn show_comparison(
  caller: SignedIn<Text>,
  request: Request,
  which: ListQuery,
  query: ComparisonQuery,
) -> ComparisonResponse {
  Month.advise(caller, request, (month, state, directory, viewer) => {
    current = month.current_list()
    suggested = Set.of(match which.list {
      some(:draft) => drafts.names_on(state, directory, viewer)
      none => month.suggested_list()
    })

    var rows = comparison.rows(month.stories, current, suggested, month.period.start)
    if query.on_topic is some(wanted) { rows.retain(row => row.story.is_on_topic == wanted) }
    counts = count_outcomes(rows)

    if query.outcome is some(wanted) { rows.retain(row => row.outcome == wanted) }
    if query.from is some(last_id) { rows.retain(row => row.story.id < last_id) }
    page = rows.first_items(query.limit).map(row => describe_row(state, row))
    ComparisonResponse {
      period: month.period,
      current: current.keys(),
      suggested: suggested.keys(),
      counts,
      stories: page,
      next: if rows.size > page.size { page.last()?.story } else { none },
    }
  })
}

fn count_outcomes(rows: [comparison.Row]) -> Counts {
  Counts {
    earlier: rows.count(row => row.outcome is :earlier),
    later: rows.count(row => row.outcome is :later),
    never: rows.count(row => row.outcome is :never),
    new: rows.count(row => row.outcome is :new),
    same: rows.count(row => row.outcome is :same),
  }
}

fn describe_row(state: State, row: comparison.Row) -> ComparedStory {
  ComparedStory {
    story: row.story.id,
    link: state.link_of(row.story.id),
    on_topic: row.story.is_on_topic,
    outcome: row.outcome,
    current: row.current.map(carry => Delivery { at: carry.at, via: carry.account }),
    suggested: row.suggested.map(carry => Delivery { at: carry.at, via: carry.account }),
  }
}
