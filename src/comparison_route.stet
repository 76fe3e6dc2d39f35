// The route that shows last month's stories under two lists, with its filters and pages.
import json { Json }
import server/http { Request, SignedIn }
import server/verbs { Verbs }
import ./comparison
import ./drafts { ListQuery }
import ./links { Link }
import ./month { Month, route_options }
import ./paging { PageSize }
import ./period { Period }
import ./replay { Outcome }
import ./state { State }

pub fn add_routes(edit router: http.Router<Text>) {
  router.with(route_options, group => group.read("GET /comparison", show))
}

// `from` is the `next` of the page before, which is a story's id.
data ComparisonQuery is http.Query {
  outcome: Outcome? = none,
  on_topic: Bool? = none,
  from: Text? = none,
  limit: PageSize = 50,
}

data Delivery is Json { at: Moment, via: Text }

data ComparedStory {
  story: Text,
  link: Link,
  on_topic: Bool,
  outcome: Outcome,
  current: Delivery?,
  suggested: Delivery?,
}

ComparedStory is Json { writes_null = true }

data Counts is Json { earlier: Int, later: Int, never: Int, new: Int, same: Int }

data ComparisonResponse {
  period: Period,
  current: List<Text>,
  suggested: List<Text>,
  counts: Counts,
  stories: List<ComparedStory>,
  next: Text?,
}

ComparisonResponse is Json { writes_null = true }

fn show(
  caller: SignedIn<Text>,
  request: Request,
  which: ListQuery,
  query: ComparisonQuery,
) -> ComparisonResponse {
  Month.advise(caller, request, (month, state, directory, viewer) => {
    suggested = match which.list {
      some(:draft) => drafts.names_on(state, directory, viewer)
      none => month.suggested_list()
    }

    page_of(month, Set.of(suggested), query, state)
  })
}

// The newest stories come first. `counts` covers every page and every outcome.
fn page_of(
  month: Month,
  suggested: Set<Text>,
  query: ComparisonQuery,
  state: State,
) -> ComparisonResponse {
  current = month.current_list()
  var rows = comparison.rows(month.stories, current, suggested, month.period.start)
  if query.on_topic is some(wanted) { rows.retain(row => row.story.is_on_topic == wanted) }
  counts = count_outcomes(rows)

  if query.outcome is some(wanted) { rows.retain(row => row.outcome == wanted) }
  if query.from is some(last_id) { rows.retain(row => row.story.id < last_id) }
  page = rows.first_items(query.limit).map(row => describe_row(state, row))
  ComparisonResponse {
    period: month.period,
    current: current.keys(),
    suggested: suggested.keys(),
    counts,
    stories: page,
    next: if rows.size > page.size { page.last()?.story } else { none },
  }
}

fn count_outcomes(rows: [comparison.Row]) -> Counts {
  Counts {
    earlier: rows.count(row => row.outcome is :earlier),
    later: rows.count(row => row.outcome is :later),
    never: rows.count(row => row.outcome is :never),
    new: rows.count(row => row.outcome is :new),
    same: rows.count(row => row.outcome is :same),
  }
}

fn describe_row(state: State, row: comparison.Row) -> ComparedStory {
  ComparedStory {
    story: row.story.id,
    link: state.link_of(row.story.id),
    on_topic: row.story.is_on_topic,
    outcome: row.outcome,
    current: row.current.map(carry => Delivery { at: carry.at, via: carry.account }),
    suggested: row.suggested.map(carry => Delivery { at: carry.at, via: carry.account }),
  }
}
