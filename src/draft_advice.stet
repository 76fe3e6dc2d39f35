// What a reader's draft would have brought them, and whom they could add to it.
import json { Json }
import ./coverage
import ./month { Month }
import ./period { Period }
import ./suggestion { Addition }
import ./totals { Totals }

pub data DraftAccount { account: Text, pinned: Bool, followed: Bool }

pub data DraftResponse {
  period: Period,
  daily_limit: Int,
  accounts: List<DraftAccount>,
  current: Totals,
  draft: Totals,
  days_over: Int,
  could_add: List<Addition>,
}

pub DraftResponse is Json

const max_additions = 10

pub fn judge(month: Month, draft: [Text]) -> DraftResponse {
  claim result.accounts.map(entry => entry.account) == draft
  claim result.draft.coverage == coverage.coverage_of(month.stories, draft, month.period.start)
  claim result.current.coverage
    == coverage.coverage_of(month.stories, month.current_list().keys(), month.period.start)

  claim result.days_over == month.candidates().count_days_over(draft, month.wanted.daily_limit)
  claim suggestion.are_best_additions(
    result.could_add,
    draft,
    month.candidates(),
    month.wishes(),
    10,
  )
  claim every addition in result.could_add { not month.passed_over.has(addition.account) }

  (among, pins, current) = (month.candidates(), Set.of(month.pins()), month.current_list())
  DraftResponse {
    period: month.period,
    daily_limit: month.wanted.daily_limit,
    accounts: draft.map(account => {
      DraftAccount { account, pinned: pins.has(account), followed: current.has(account) }
    }),
    current: totals.of(current.keys(), among),
    draft: totals.of(draft, among),
    days_over: among.days_over(draft, month.wanted.daily_limit),
    could_add: suggestion.best_additions(draft, among, month.wishes(), max_additions),
  }
}
