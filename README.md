# Who Is Worth Following

An HTTP link-sharing service that suggests a small set of accounts bringing a reader the most
stories soonest, and shows which current follows add nothing. SPEC.md is the brief, and NOTES.md
says how it was read.

## Running it

    stet build
    tmp/main

It listens on `HOST` and `PORT` (127.0.0.1:8080), and keeps its data in the folder `DATA` (data/).
Set `HOSTS` to the names that it's called by. Behind a proxy, set `STET_BEHIND_PROXY` to `https` or
`http`, or a stranger's guesses at a member's password can keep that member from logging in.

**Set `JOIN_CODE` to keep strangers out,** and give it to your colleagues. `POST /join` then needs a
`code` that's exactly that text, and members never need it again. With fewer than 16 characters, even
none, the server doesn't start. Guesses aren't limited, so choose a random one.

Without it, anyone who can reach the server may join, read every account's posts, sway the advice
with their own, and fill the store. 300 accounts that followed each other filled a 1 GB server in a
minute, within every quota. After that nobody can post (507), and no route removes them.

To try it with no code, in another shell:

    join() {
      curl -s 127.0.0.1:8080/join --json "{\"name\": \"$1\", \"password\": \"a long password\"}" |
        sed 's/.*"token":"\([^"]*\)".*/\1/'
    }
    as() { token=$1 route=$2; shift 2; curl -s -H "Authorization: Bearer $token" "127.0.0.1:8080$route" "$@"; }
    ann=$(join ann) scout=$(join scout) slow=$(join slow) echo=$(join echo)

    as $ann /preferences -X PUT --json '{"topics": ["law"], "daily_limit": 10}'
    as $ann /follows/slow -X PUT --json '{"pinned": false}'
    as $ann /follows/echo -X PUT --json '{"pinned": false}'
    as $scout /posts --json '{"link": "https://example.com/ruling", "topics": ["law"]}'
    as $slow /posts --json '{"link": "https://example.com/ruling?utm_source=mail"}'
    as $echo /posts --json '{"link": "https://example.com/ruling#top"}'

    as $ann /redundancy    # echo adds nothing
    as $ann /suggestion    # follow scout
    as $ann /comparison    # the ruling would have come earlier

    as $ann /draft -X PUT --json '{"from": "suggestion"}'
    as $ann /draft/switch -X POST    # adds scout, and drops echo and slow
    as $ann /draft/switch -X POST    # goes back

## Routes
Bodies are JSON. All but `/join`, `/login` and `/healthz` need the token.

| Route | What it does |
|-|-|
| `POST /join`, `POST /login` | Take `name` and `password`, and return a `token`. If `JOIN_CODE` is set, joining also takes `code`, and gets 403 `wrong_code` if that's missing or wrong |
| `POST /logout`, `DELETE /me` | End the session, or delete the account. Ten minutes after login, that needs `password` |
| `POST /posts` | Posts a `link`, with optional `topics`, and returns its `story` id |
| `POST /stories/:id/reposts` | Reposts a story |
| `GET /accounts/:name/posts` | What an account has posted and reposted, and when |
| `GET /follows`, `PUT /follows/:name`, `DELETE /follows/:name` | Your follows. `PUT` takes `pinned`, true or false |
| `GET /timeline` | Each story once, with when it first reached you (`at`) and from whom (`via`) |
| `GET /preferences`, `PUT /preferences` | Your `topics` and `daily_limit` |
| `GET /suggestion` | The suggested `accounts` in the order they were added, each with the coverage that it added (`gain`) and its `posts`. It has totals for the `current` and `suggested` lists, and `over_limit` if your pins pass your limit |
| `GET /redundancy` | For each follow, whether it's `redundant`, how many stories dropping it alone would have `lost` or `delayed`, and how many of those are `on_topic` |
| `GET /comparison` | Last month's stories, with when each would have come under the `current` and `suggested` lists. The `outcome` of switching is `earlier`, `later`, `never`, `new` or `same`. Narrow it by `?outcome=never` or `?on_topic=true` |
| `PUT /draft` | Replaces what you've listed on your draft, with the names in `accounts`, or with a copy `from` your `suggestion` or your `current` follows |
| `PUT /draft/:name`, `DELETE /draft/:name` | List one account, or take one off. A pin gets 409 `pinned` |
| `GET /draft` | Its `accounts`, totals for the `current` and `draft` lists, and on how many days it's over your limit (`days_over`). `could_add` has the ten best accounts to add, each with its `gain`, its `posts` and the `days_over` with it |
| `GET /comparison?list=draft`, `GET /redundancy?list=draft` | The same advice, with your draft in place of the suggested list or of your follows |
| `POST /draft/switch` | Makes your follows exactly your draft, and returns the names `added` and `dropped`. Your former follows become what's listed, so switching again goes back |
| `GET /exclusions`, `PUT /exclusions/:name`, `DELETE /exclusions/:name` | The `accounts` that you don't want suggested, up to 1,000 |

Two links are one *story* if they differ only in the spellings that NOTES.md lists, such as tracking
parameters and some escapes. Only the listed spellings are recognized, so a page that's linked in any
other way, as with `www.` or through a redirect, is a second story.

Your *draft* is a list to try out: the accounts that you've listed, plus your pins.

The suggestion and `could_add` pass over an account that you've *excluded*, and take the next best. You
can still follow it or list it, but pinning it gets 409 `excluded`, and excluding a pin gets 409
`pinned`. They also pass over an account that has no room for another follower, unless you already
follow it. You can list that by hand too, but the switch gets 409 `too_many_followers`.

A story that first reached you by your own post last month is your *find*. You have it under every
list, so only an account that posted it before you gets any credit for it.

A post is timed by the clock, or 1 ms after its story's latest post if that's later. Advice counts a
post or a find that's dated ahead of the clock as one of today's. So the first to carry a story stays
first if the clock is set back, but delays across a change of the clock are only as right as the clock.

You may have four requests for advice under way, over all your sessions. That counts suggestions,
comparisons, redundancy, `GET /draft` and copies of the suggestion. Another gets 429 `too_much_advice`.

The comparison is in the order that stories were first posted, and the timeline in the order that they
arrived, each newest first. They and an account's posts come in pages. Pass `?limit=` (50, up to 200),
and a page's `next` as `?from=`. A failure is `{"error": code, "message": text}`. A write that
repeats an `idempotency-key` header gets the first reply. A key lasts about a day, and doesn't cover a
repeated join (409), logout or leaving (401).

## What's proved
The numbers are those of the rules in NOTES.md. The proofs are about calls that return. They trust
the server library for sign-in, members, tables and indexes, and the clock for how long a delay was.
A *carry* is a post or a repost, and an *arrival* is an entry in a timeline.

**The advice,** from the stored rows to the record that's sent as the reply:
- The period starts at a UTC midnight, 30 days before today. Whatever is dated ahead of the clock is in
  it, on its last day.
- The advice uses just the stories that were posted or reposted in the period, each once, with all of
  their posts so far by members who haven't left. The follows, pins, preferences and exclusions that it
  uses are the reader's own.
- The reader already had a story just if it was in their timeline before the period. It's their find
  just if it came there by their own post during the period.
- (1) A list's coverage is the sum of what its stories earn, and a new story on topic earns what its
  earliest carry on the list is worth, unless the reader had found it by then. Coming sooner never
  earns less. That goes for both totals and for each `gain`, and the gains add up to the suggested
  total.
- (2) Each follow gets a verdict, with exact counts of the stories that dropping it alone would have
  lost or delayed in the period, and it's redundant exactly when both are 0. Whatever a redundant
  account carried in the period was in the reader's timeline before the period, or they had found it by
  then, or another account on the list carried it in the period too, and no later.
- (3) The suggested list starts with every pinned account.
- (4) On each day, the suggested accounts' posts add up to no more than the limit, or than the pinned
  accounts' own if that's more. `over_limit` is true exactly when some day is over.
- (5) Each account after the pins isn't the reader's, excluded, full or already on the list, fits the
  limit, and adds some coverage. No other such account would have added more per post, and ties go as
  NOTES.md says. The list ends just when there's none left, or at 1,000 accounts.
- (19) An account that carried any of the period's stories is *full* just if it has 10,000 followers and
  the reader isn't one. A full account is never in `could_add`, or added to the suggested list after the
  pins.
- (15) An excluded account is never in `could_add`, and is on the suggested list only if it's pinned,
  which the store rules out (below). The excluded accounts are just the members that the reader has
  saved as such, other than any who have left.
- (9) An account that only posted the reader's finds, and never before they did, is redundant and
  gains nothing. No find is counted as lost.
- Given two lists, the comparison has every story that either would have brought in the period, with
  its earliest carry in the period on each. A find is there under both lists, by the reader's own post
  or a strictly earlier one. "Earlier", "later", "never", "new" and "same" are each said only when
  true.
- A draft has just the members whom the reader listed or has pinned, other than any who have left. Its
  coverage and its verdicts follow (1) and (2), and each `days_over` is exact. `could_add` has only
  accounts that aren't the reader's, excluded, full or on the draft and would add coverage, each once,
  with its exact `gain` and `posts`. They're ranked as in (5), and one is left out only for ten that rank
  higher.

These parts of the advice are only tested:
- That each route uses today's period, and the draft when that's asked for, and sends the record as JSON.
- That a copy of the suggestion has the suggested list, and that the comparison is given the right lists.
- The comparison's filters, counts, pages and reply.
- That no two members have one name, that no account appears twice among the follows or on the draft,
  and that no follow is the reader's own.
- That every find is among the period's stories, and has the time of the reader's post.
- A reply's `period`, `topics`, `daily_limit`, `pinned`, `followed` and `busiest_day`, its `posts` other
  than in `could_add`, and its totals of accounts and stories.

**The steps that save a switch, a draft and exclusions:**
- (12) After a switch, the reader follows just their draft, and has listed just their former follows. A
  follow that's on both lists stays as it was, and no pin is dropped, unpinned or made. No post, timeline
  or preference changes.
- The switch's step refuses just when the draft has over 1,000 accounts or a new follow has 10,000
  followers, and then it changes nothing.
- (13) Two switches that are both accepted, with nothing changed between them, leave the reader with
  the follows and pins that they had.
- (14) The step that saves a draft changes nothing but drafts, and the one that saves exclusions changes
  nothing but exclusions. Each refuses just a list that has the reader's own account or over 1,000,
  or exclusions that have a pin.

The routes around those steps are held only to the store's rules, below. So it's only tested that a
request saves the accounts that were asked for, and changes nothing else of the reader's: for example,
that excluding an account doesn't unfollow it. It's also only tested that the second of two switches is
accepted, that a switch is whole after a crash, and what it replies.

**Every change to the store,** by any route or job. Each is also checked as it's saved.
- (6) A post or an arrival is never edited, and is deleted only once its member has left. The job that
  deletes them checks that on every call. A story never changes.
- (17) A new post is later than every stored post of its story. It has the time that it was saved, or
  else 1 ms after the latest of those, and its arrivals have the same time.
- (7, 14, 16) Nobody posts in another's name, or alters someone else's preferences, draft, exclusions,
  follows or pins, other than to end the follows of an account that has left.
- (15) No change leaves an account both pinned and excluded that wasn't before. Mending an earlier
  release's data as the server starts is only tested.
- (8) When a post is saved, its story has reached its account and every follower. It reaches nobody
  else, and arrives in no other way.
- (10) A story is added only if no other has the same link, once both are spelled by today's rules.
  That spelling is only tested, and so is choosing the oldest of several stored stories that match.

A server that refused every write would keep those too. It's only tested that a valid post, follow, pin
or preference is accepted, and is saved as it was sent.

**Joining** (11). A member is added only by `POST /join`, after that request has passed the check of the
code. If there's a code, the check passes only when the request's `code` has the same SHA-256 hash.
The compiler refuses the other library calls that add members, which package.stet lists. Reading
`JOIN_CODE` and handing it to that check are only tested, as are accepting the right code and keeping
it out of replies, logs and files.

**Crowding** (18). The month's stories are only ever read inside one of the server library's slots. That
each member has four of them, and gets one back however a request ends, is only tested.

**Privacy** (7, 14, 16). A member's preferences, their pins, whom they've listed or excluded and the `via`
of their timeline's entries can only be read in a request that they signed in to, or in a change to the
store that's made for them. Of those rows, only a timeline's can be copied to an index. The follows,
preferences, draft, exclusions and timeline entries that are looked up for a reader are their own.

That other members never learn any of this is only tested, since the proofs leave three ways open:
- A member's own request could copy what it reads to somewhere that others see, such as a post.
- Any code can read the tables' keys and indexes. They show whom a member follows, whether they've saved
  a draft or exclusions, and which stories reached them and when.
- Any code can test an exact guess at a private row.

The tests look for a reply that gives something away, whether outright or by a count, an order or a
refusal. They don't cover timing, or the limit on followers (see NOTES.md).

## What's only tested
Besides the above: recognizing a link or a topic, that a timeline's pages leave nothing out, the
quotas, that deleting an account clears all of its rows, and keeping what was acknowledged through
crashes, disk faults and requests at the same time.

src/model.tests plays random months through the real server, in which members post, follow, pin,
unfollow, exclude, edit drafts, switch and leave. In some, the clock is set back. It checks the
timelines and all advice against a plain model.
src/twins.tests checks the advice against the real timelines of readers who had the other lists.
src/links.tests builds and respells links at random, and src/join_code.tests tries to join by every route.

## Size
All rows are kept in memory and none expire, so the server refuses new ones with 507 as it nears its
memory limit (`STET_MEMORY`). A post of a new story takes about 600 bytes, and each timeline that a
story reaches takes about 260 more. So timelines are most of it: if 10,000 members each follow 40
accounts and post 50 times a month, expect up to 5 GB more each month.

Advice reads the whole month at each request. With a million posts of different stories
(slow/flood.py), one takes about 2 s, and up to 500 MB while it runs. Only the process's limit caps
that, and advice gets 503 when there's no room, so set it to well over twice what the rows take.
Copying the suggestion to a draft costs as much, and other members' writes go on meanwhile. While one
member keeps sending 60 such requests at once, another's takes 3 to 10 s on four cores.
slow/largest.sh has the most follows, followers and exclusions that are allowed.
