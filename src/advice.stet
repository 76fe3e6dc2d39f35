// The routes that replay last month to tell a reader who is worth following.
import error
import json { Json }
import system
import server/http { Request, SignedIn }
import server/members { Members }
import server/verbs { Verbs }
import ./access { Viewer }
import ./accounts { named }
import ./advice_limit
import ./candidates { Candidates }
import ./comparison
import ./coverage
import ./drafts
import ./exclusions
import ./follows { Followed }
import ./history { Carried, History }
import ./links { Link }
import ./paging { PageSize }
import ./period { day_count, Period }
import ./preferences
import ./redundancy { Verdict }
import ./replay { Carry, Outcome, Story }
import ./state { database, Preferences, State }
import ./suggestion { Addition, Pick, Wishes }
import ./topics { Topic }

pub fn add_routes(edit router: http.Router<Text>) {
  // Each of these reads the whole month. On a large site that's past a request's usual CPU time, so
  // they go on behind other work. Their memory grows with everyone's posts, so only the process's
  // limit applies: with a fixed one, enough posts by strangers would end every reader's advice.
  router.with(http.Options { slow: :finish, memory: system.no_limit }, group => {
    group.read("GET /redundancy", show_redundancy)
    group.read("GET /suggestion", show_suggestion)
    group.read("GET /comparison", show_comparison)
    group.read("GET /draft", show_draft)
  })
}

// All that one reader's advice is worked out from.
type Month {
  period: Period,
  stories: List<Story>,
  reader: Text,
  wanted: Preferences,
  follows: List<Followed>,

  // The accounts that the reader has excluded, and the stories' carriers that have no room for
  // them.
  passed_over: Set<Text>,
}

fn Month.load(state: State, directory: Members, viewer: Viewer, period: Period) -> Month {
  claim if succeeds {
    stored = History { state, directory, viewer, period, wanted: Set.of(result.wanted.topics) }
    result.period == period and stored.has_stories(result.stories)
  }

  claim if succeeds {
    directory.get(viewer.id())?.name == result.reader
      and preferences.are_preferences_of(viewer.id(), result.wanted, state)
      and follows.are_follows_of(viewer.id(), result.follows, state, directory)
  }

  // Only an account that's excluded or full is passed over.
  claim if succeeds {
    every name in result.passed_over {
      exclusions.has_name(name, state, directory, viewer) or any account: Text {
        follows.is_full_for(viewer.id(), account, state) and directory.get(account)?.name == name
      }
    }
  }

  // Every excluded account is, and so is every full one that has carried any of the stories.
  claim if succeeds {
    every name: Text {
      if exclusions.has_name(name, state, directory, viewer) { result.passed_over.has(name) }
    }
  }

  claim if succeeds {
    every story in result.stories {
      every account: Text {
        if state.posts.row((story.id, account)) is not none
            and follows.is_full_for(viewer.id(), account, state)
            and directory.get(account) is some(member) {
          result.passed_over.has(member.name)
        }
      }
    }
  }

  claim fails == (directory.get(viewer.id()) is none)

  wanted = preferences.of(state, viewer)
  history = History { state, directory, viewer, period, wanted: Set.of(wanted.topics) }
  Carried { stories, carriers } = history.carried()
  excluded = Set.of(exclusions.of(state, directory, viewer))
  full = follows.full_for(viewer.id(), Set.of(carriers.keys()), state, directory)
  Month {
    period,
    stories,
    reader: error.found(directory.get(viewer.id())).name,
    wanted,
    follows: follows.of(state, directory, viewer),
    passed_over: excluded.union(full),
  }
}

fn Month.current_list(self) -> Set<Text> {
  claim every account: Text {
    result.has(account) == @follows.any(follow => follow.account == account)
  }

  Set.of(@follows.map(follow => follow.account))
}

fn Month.pins(self) -> List<Text> {
  claim every account: Text {
    result.has(account) == @follows.any(follow => follow.pinned and follow.account == account)
  }

  @follows.filter(follow => follow.pinned).map(follow => follow.account)
}

fn Month.candidates(self) -> Candidates {
  claim result.stories == @stories and result.period == @period

  candidates.gather(@stories, @period)
}

fn Month.wishes(self) -> Wishes {
  claim result.reader == @reader and result.pinned == @pins() and result.followed == @current_list()
  claim result.daily_limit == @wanted.daily_limit and result.max_accounts == 1_000
  claim result.passed_over == @passed_over

  Wishes {
    reader: @reader,
    pinned: @pins(),
    passed_over: @passed_over,
    followed: @current_list(),
    daily_limit: @wanted.daily_limit,
    max_accounts: follows.max_follows,
  }
}

fn Month.suggested_list(self) -> List<Text> {
  claim every account in @passed_over { result.has(account) == @pins().has(account) }

  suggestion.suggest(@candidates(), @wishes()).map(pick => pick.account)
}

// `?list=draft` asks about the reader's draft, in place of the route's usual list.
type ListName = draft
data ListQuery { list: ListName? = none }
ListQuery is http.Query { null_is_none = false }

data RedundancyResponse is Json { period: Period, follows: List<Verdict> }

fn show_redundancy(
  caller: SignedIn<Text>,
  request: Request,
  which: ListQuery,
) -> RedundancyResponse {
  (directory, last_month) = (database.members(), period.last_month(Clock.now()))
  advice_limit.run(caller, () => database.read(request, state => {
    viewer = access.viewer_for(caller)
    month = Month.load(state, directory, viewer, last_month)
    match which.list {
      some(:draft) => month.redundancy_of(Set.of(drafts.names_on(state, directory, viewer)))
      none => month.redundancy()
    }
  }))
}

fn Month.redundancy(self) -> RedundancyResponse {
  claim result.follows.map(verdict => verdict.account) == @current_list().keys()
  claim every verdict in result.follows {
    verdict.is_accurate(@stories, @current_list(), @period.start)
  }

  @redundancy_of(@current_list())
}

fn Month.redundancy_of(self, list: Set<Text>) -> RedundancyResponse {
  claim result.follows.map(verdict => verdict.account) == list.keys()
  claim every verdict in result.follows { verdict.is_accurate(@stories, list, @period.start) }

  verdicts = redundancy.verdicts(@stories, list, Set.of(@pins()), @period.start)
  RedundancyResponse { period: @period, follows: verdicts }
}

// What a list would have sent. `stories` counts those that earn coverage.
data Totals is Json { accounts: Int, posts: Int, busiest_day: Int, stories: Int, coverage: Int }

fn totals_of(list: [Text], among: Candidates) -> Totals {
  claim result.coverage == coverage.coverage_of(among.stories, list, among.period.start)
  claim every day in 0..day_count { among.posts_on(day, list) <= result.busiest_day }
  claim any day in 0..day_count { among.posts_on(day, list) == result.busiest_day }

  posts = among.daily_posts(list)
  var offered = Set<Size>()
  for account in list {
    candidate = among.by_account.get(account) else continue
    for offer in candidate.offers { offered.add(offer.story) }
  }

  accounts = Set.of(list)
  proof coverage.only_members_matter(among.stories, list, accounts.keys(), among.period.start)
  Totals {
    accounts: list.size,
    posts: posts.sum(),
    busiest_day: posts.max() else panic("a period has days"),
    stories: offered.size,
    coverage: coverage.total(among.stories, accounts, among.period.start),
  }
}

data SuggestedAccount is Json { account: Text, pinned: Bool, followed: Bool, posts: Int, gain: Int }

data SuggestionResponse is Json {
  period: Period,
  topics: List<Topic>,
  daily_limit: Int,
  over_limit: Bool,
  accounts: List<SuggestedAccount>,
  current: Totals,
  suggested: Totals,
}

spec fn SuggestionResponse.list(self) -> [Text] { @accounts.map(suggested => suggested.account) }

fn show_suggestion(caller: SignedIn<Text>, request: Request) -> SuggestionResponse {
  (directory, last_month) = (database.members(), period.last_month(Clock.now()))
  advice_limit.run(caller, () => database.read(request, state => {
    Month.load(state, directory, access.viewer_for(caller), last_month).suggestion()
  }))
}

fn Month.suggestion(self) -> SuggestionResponse {
  claim suggestion.is_built_greedily(result.list(), @candidates(), @wishes())
  claim every i, suggested in result.accounts {
    suggested.gain == suggestion.gain_by(suggested.account, result.list()[..i], @candidates())
  }

  claim result.suggested.coverage == coverage.coverage_of(@stories, result.list(), @period.start)
  claim result.current.coverage
    == coverage.coverage_of(@stories, @current_list().keys(), @period.start)

  claim result.accounts.sum(suggested => suggested.gain) == result.suggested.coverage

  // No pin is dropped, and the reader isn't told to follow themselves.
  claim every follow in @follows {
    if follow.pinned { result.list().has(follow.account) }
  }

  claim if result.list().has(@reader) { @pins().has(@reader) }

  // Only a pin could bring in an account that's excluded or has no room, and neither can be pinned.
  claim every account in @passed_over { result.list().has(account) == @pins().has(account) }

  // No day is over the reader's limit unless the reply says so, and then their pins alone pass it.
  claim result.over_limit == any day in 0..day_count {
    @candidates().posts_on(day, result.list()) > @wanted.daily_limit
  }

  claim every day in 0..day_count {
    @candidates().posts_on(day, result.list())
      <= max(@wanted.daily_limit, @candidates().posts_on(day, @pins()))
  }

  among = @candidates()
  picks = suggestion.suggest(among, @wishes())
  (list, accounts) = (picks.map(pick => pick.account), picks.map(pick => @describe(pick)))
  prove list == suggestion.names_of(picks) and accounts.map(suggested => suggested.account) == list
  prove every i, pick in picks {
    pick.gain == suggestion.gain_by(pick.account, list[..i], among)
  }

  prove every account in @pins() { list.has(account) }
  suggested = totals_of(list, among)
  SuggestionResponse {
    period: @period,
    topics: @wanted.topics,
    daily_limit: @wanted.daily_limit,
    over_limit: suggested.busiest_day > @wanted.daily_limit,
    accounts,
    current: totals_of(@current_list().keys(), among),
    suggested,
  }
}

fn Month.describe(self, pick: Pick) -> SuggestedAccount {
  claim result.account == pick.account and result.gain == pick.gain

  follow = @follows.first_where(follow => follow.account == pick.account)
  SuggestedAccount {
    account: pick.account,
    pinned: follow?.pinned == true,
    followed: follow is not none,
    posts: pick.posts.sum(),
    gain: pick.gain,
  }
}

// Returns the suggested accounts by their members' ids, since a name may pass to a newcomer before
// the caller uses it.
pub fn suggested_ids(caller: SignedIn<Text>, request: Request) -> Set<Text> {
  (directory, last_month) = (database.members(), period.last_month(Clock.now()))
  names = database.read(request, state => {
    Month.load(state, directory, access.viewer_for(caller), last_month).suggested_list()
  })

  Set.of(names.map(name => named(directory, name).id))
}

data DraftAccount is Json { account: Text, pinned: Bool, followed: Bool }

data DraftResponse is Json {
  period: Period,
  daily_limit: Int,
  accounts: List<DraftAccount>,
  current: Totals,
  draft: Totals,
  days_over: Int,
  could_add: List<Addition>,
}

const max_additions = 10

fn show_draft(caller: SignedIn<Text>, request: Request) -> DraftResponse {
  (directory, last_month) = (database.members(), period.last_month(Clock.now()))
  advice_limit.run(caller, () => database.read(request, state => {
    viewer = access.viewer_for(caller)
    Month.load(state, directory, viewer, last_month)
      .judge(drafts.names_on(state, directory, viewer))
  }))
}

fn Month.judge(self, draft: [Text]) -> DraftResponse {
  claim result.accounts.map(entry => entry.account) == draft
  claim result.draft.coverage == coverage.coverage_of(@stories, draft, @period.start)
  claim result.current.coverage
    == coverage.coverage_of(@stories, @current_list().keys(), @period.start)

  claim result.days_over == @candidates().count_days_over(draft, @wanted.daily_limit)
  claim suggestion.are_best_additions(result.could_add, draft, @candidates(), @wishes(), 10)
  claim every addition in result.could_add { not @passed_over.has(addition.account) }

  (among, pins, current) = (@candidates(), Set.of(@pins()), @current_list())
  DraftResponse {
    period: @period,
    daily_limit: @wanted.daily_limit,
    accounts: draft.map(account => {
      DraftAccount { account, pinned: pins.has(account), followed: current.has(account) }
    }),
    current: totals_of(current.keys(), among),
    draft: totals_of(draft, among),
    days_over: among.days_over(draft, @wanted.daily_limit),
    could_add: suggestion.best_additions(draft, among, @wishes(), max_additions),
  }
}

// `from` is the `next` of the page before, which is a story's id.
data ComparisonQuery is http.Query {
  outcome: Outcome? = none,
  on_topic: Bool? = none,
  from: Text? = none,
  limit: PageSize = 50,
}

data Delivery is Json { at: Moment, via: Text }

data ComparedStory {
  story: Text,
  link: Link,
  on_topic: Bool,
  outcome: Outcome,
  current: Delivery?,
  suggested: Delivery?,
}

ComparedStory is Json { writes_null = true }

data Counts is Json { earlier: Int, later: Int, never: Int, new: Int, same: Int }

data ComparisonResponse {
  period: Period,
  current: List<Text>,
  suggested: List<Text>,
  counts: Counts,
  stories: List<ComparedStory>,
  next: Text?,
}

ComparisonResponse is Json { writes_null = true }

// The newest stories come first. `counts` covers every page and every outcome.
fn show_comparison(
  caller: SignedIn<Text>,
  request: Request,
  which: ListQuery,
  query: ComparisonQuery,
) -> ComparisonResponse {
  (directory, last_month) = (database.members(), period.last_month(Clock.now()))
  advice_limit.run(caller, () => database.read(request, state => {
    viewer = access.viewer_for(caller)
    month = Month.load(state, directory, viewer, last_month)
    current = month.current_list()
    suggested = Set.of(match which.list {
      some(:draft) => drafts.names_on(state, directory, viewer)
      none => month.suggested_list()
    })

    var rows = comparison.rows(month.stories, current, suggested, month.period.start)
    if query.on_topic is some(wanted) { rows.retain(row => row.story.is_on_topic == wanted) }
    counts = count_outcomes(rows)

    if query.outcome is some(wanted) { rows.retain(row => row.outcome == wanted) }
    if query.from is some(last_id) { rows.retain(row => row.story.id < last_id) }
    page = rows.first_items(query.limit).map(row => describe_row(state, row))
    ComparisonResponse {
      period: month.period,
      current: current.keys(),
      suggested: suggested.keys(),
      counts,
      stories: page,
      next: if rows.size > page.size { page.last()?.story } else { none },
    }
  }))
}

fn count_outcomes(rows: [comparison.Row]) -> Counts {
  Counts {
    earlier: rows.count(row => row.outcome is :earlier),
    later: rows.count(row => row.outcome is :later),
    never: rows.count(row => row.outcome is :never),
    new: rows.count(row => row.outcome is :new),
    same: rows.count(row => row.outcome is :same),
  }
}

fn describe_row(state: State, row: comparison.Row) -> ComparedStory {
  ComparedStory {
    story: row.story.id,
    link: state.link_of(row.story.id),
    on_topic: row.story.is_on_topic,
    outcome: row.outcome,
    current: row.current.map(carry => Delivery { at: carry.at, via: carry.account }),
    suggested: row.suggested.map(carry => Delivery { at: carry.at, via: carry.account }),
  }
}
