// Loads last month as one reader sees it. All of their advice starts here.
import error
import system
import server/http { Request, Response, SignedIn }
import server/members { Members }
import ./access { Viewer }
import ./accounts
import ./advice_limit
import ./candidates { Candidates }
import ./exclusions
import ./follows { Followed }
import ./history { Carried, History }
import ./period { Period }
import ./preferences
import ./replay { Story }
import ./state { database, Preferences, State }
import ./suggestion { Wishes }

// All that one reader's advice is worked out from.
pub type Month {
  pub readonly period: Period,
  pub readonly stories: List<Story>,
  pub readonly reader: Text,
  pub readonly wanted: Preferences,
  pub readonly follows: List<Followed>,

  // The accounts that the reader has excluded, and the stories' carriers that have no room for
  // them.
  pub readonly passed_over: Set<Text>,
}

// For a route that reads the month. On a large site that's past a request's usual CPU time, so it
// goes on behind other work. Its memory grows with everyone's posts, so only the process's limit
// applies: with a fixed one, enough posts by strangers would end every reader's advice.
pub const route_options = http.Options { slow: :finish, memory: system.no_limit }

// Works out some advice from the caller's month, and from the rows that it was loaded from. It
// takes one of their four places meanwhile.
pub fn Month.advise<T: Copy + Owned>(
  caller: SignedIn<Text>,
  request: Request,
  work: pure fn(Month, State, Members, Viewer) -> T,
) -> T {
  advice_limit.run(caller, () => read_month(caller, request, work))
}

// Hands `save` the suggested accounts, and keeps one of the caller's places until it's done. They
// come as their members' ids, since a name may pass to a newcomer before the save.
pub fn Month.save_suggestion(
  caller: SignedIn<Text>,
  request: Request,
  save: fn(Set<Text>) -> Response fails error.Error,
) -> Response {
  advice_limit.run(caller, () => {
    // Other writers wait for a change, so this is worked out first.
    suggested = read_month(caller, request, (month, _, directory, _) => {
      Set.of(month.suggested_list().map(name => accounts.named(directory, name).id))
    })

    save(suggested)
  })
}

// Call this only inside `advice_limit.run`. A claim in main.stet sees to that.
fn read_month<T: Copy + Owned>(
  caller: SignedIn<Text>,
  request: Request,
  work: pure fn(Month, State, Members, Viewer) -> T fails error.Error,
) -> T {
  (directory, last_month) = (database.members(), period.last_month(Clock.now()))
  database.read(request, state => {
    viewer = access.viewer_for(caller)
    work(Month.load(state, directory, viewer, last_month), state, directory, viewer)
  })
}

pub fn Month.load(state: State, directory: Members, viewer: Viewer, period: Period) -> Month {
  claim if succeeds {
    stored = History { state, directory, viewer, period, wanted: Set.of(result.wanted.topics) }
    result.period == period and stored.has_stories(result.stories)
  }

  claim if succeeds {
    directory.get(viewer.id())?.name == result.reader
      and preferences.are_preferences_of(viewer.id(), result.wanted, state)
      and follows.are_follows_of(viewer.id(), result.follows, state, directory)
  }

  // Only an account that's excluded or full is passed over.
  claim if succeeds {
    every name in result.passed_over {
      exclusions.has_exclusion_named(name, state, directory, viewer) or any account: Text {
        follows.is_full_for(viewer.id(), account, state) and directory.get(account)?.name == name
      }
    }
  }

  // Every excluded account is, and so is every full one that has carried any of the stories.
  claim if succeeds {
    every name: Text {
      if exclusions.has_exclusion_named(name, state, directory, viewer) {
        result.passed_over.has(name)
      }
    }
  }

  claim if succeeds {
    every story in result.stories {
      every account: Text {
        if state.posts.row((story.id, account)) is not none
            and follows.is_full_for(viewer.id(), account, state)
            and directory.get(account) is some(member) {
          result.passed_over.has(member.name)
        }
      }
    }
  }

  claim fails == (directory.get(viewer.id()) is none)

  wanted = preferences.of(state, viewer)
  history = History { state, directory, viewer, period, wanted: Set.of(wanted.topics) }
  Carried { stories, carriers } = history.carried()
  excluded = Set.of(exclusions.of(state, directory, viewer))
  full = follows.full_for(viewer.id(), Set.of(carriers.keys()), state, directory)
  Month {
    period,
    stories,
    reader: error.found(directory.get(viewer.id())).name,
    wanted,
    follows: follows.of(state, directory, viewer),
    passed_over: excluded.union(full),
  }
}

pub fn Month.current_list(self) -> Set<Text> {
  claim every account: Text {
    result.has(account) == @follows.any(follow => follow.account == account)
  }

  Set.of(@follows.map(follow => follow.account))
}

pub fn Month.pins(self) -> List<Text> {
  claim every account: Text {
    result.has(account) == @follows.any(follow => follow.pinned and follow.account == account)
  }

  @follows.filter(follow => follow.pinned).map(follow => follow.account)
}

pub fn Month.candidates(self) -> Candidates {
  claim result.stories == @stories and result.period == @period

  candidates.gather(@stories, @period)
}

pub fn Month.wishes(self) -> Wishes {
  claim result.reader == @reader and result.pinned == @pins() and result.followed == @current_list()
  claim result.daily_limit == @wanted.daily_limit and result.max_accounts == 1_000
  claim result.passed_over == @passed_over

  Wishes {
    reader: @reader,
    pinned: @pins(),
    passed_over: @passed_over,
    followed: @current_list(),
    daily_limit: @wanted.daily_limit,
    max_accounts: follows.max_follows,
  }
}

pub fn Month.suggested_list(self) -> List<Text> {
  claim every account in @passed_over { result.has(account) == @pins().has(account) }

  suggestion.suggest(@candidates(), @wishes()).map(pick => pick.account)
}
