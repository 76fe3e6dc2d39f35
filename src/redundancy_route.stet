// The route that tells a reader which of their follows, or of their draft's accounts, add nothing.
import json { Json }
import server/http { Request, SignedIn }
import server/verbs { Verbs }
import ./drafts { ListQuery }
import ./month { Month, route_options }
import ./period { Period }
import ./redundancy { Verdict }

pub fn add_routes(edit router: http.Router<Text>) {
  router.with(route_options, group => group.read("GET /redundancy", show))
}

data RedundancyResponse is Json { period: Period, follows: List<Verdict> }

fn show(caller: SignedIn<Text>, request: Request, which: ListQuery) -> RedundancyResponse {
  Month.advise(caller, request, (month, state, directory, viewer) => {
    match which.list {
      some(:draft) => redundancy_of(month, Set.of(drafts.names_on(state, directory, viewer)))
      none => redundancy_of_follows(month)
    }
  })
}

fn redundancy_of_follows(month: Month) -> RedundancyResponse {
  claim result.follows.map(verdict => verdict.account) == month.current_list().keys()
  claim every verdict in result.follows {
    verdict.is_accurate(month.stories, month.current_list(), month.period.start)
  }

  redundancy_of(month, month.current_list())
}

fn redundancy_of(month: Month, list: Set<Text>) -> RedundancyResponse {
  claim result.follows.map(verdict => verdict.account) == list.keys()
  claim every verdict in result.follows {
    verdict.is_accurate(month.stories, list, month.period.start)
  }

  verdicts = redundancy.verdicts(month.stories, list, Set.of(month.pins()), month.period.start)
  RedundancyResponse { period: month.period, follows: verdicts }
}
