# Who Is Worth Following

This is an HTTP service for colleagues who share links. People tend to follow dozens of accounts that
mostly pass along the same stories. So the service looks back over the last month, suggests a small set
of accounts that would have brought you the most stories soonest, and shows which of your follows add
nothing. You can try a list out as a draft, switch to it, and switch back.

SPEC.md is the owner's brief. NOTES.md has the rules that must always hold, and the finer points.

## Trying it
Build the server and start it. It listens on 127.0.0.1:8080, and keeps its data in the folder data/.

    stet build
    tmp/main

In another shell, sign up four members. Ann wants to read about law, and follows Slow and Echo. Scout
posts a ruling first, and then those two pass it along.

    join() {
      curl -s 127.0.0.1:8080/join --json "{\"name\": \"$1\", \"password\": \"a long password\"}" |
        sed 's/.*"token":"\([^"]*\)".*/\1/'
    }
    as() { token=$1 route=$2; shift 2; curl -s -H "Authorization: Bearer $token" "127.0.0.1:8080$route" "$@"; }
    ann=$(join ann) scout=$(join scout) slow=$(join slow) echo=$(join echo)

    as $ann /preferences -X PUT --json '{"topics": ["law"], "daily_limit": 10}'
    as $ann /follows/slow -X PUT --json '{"pinned": false}'
    as $ann /follows/echo -X PUT --json '{"pinned": false}'
    as $scout /posts --json '{"link": "https://example.com/ruling", "topics": ["law"]}'
    as $slow /posts --json '{"link": "https://example.com/ruling?utm_source=mail"}'
    as $echo /posts --json '{"link": "https://example.com/ruling#top"}'
    # Each post gets {"story":"…","link":"https://example.com/ruling",…}, with the same story.

Echo adds nothing to Ann's timeline. Without Slow, she would have had the ruling later.

    as $ann /redundancy
    # …{"account":"echo","pinned":false,"redundant":true,"lost":0,"delayed":0,…
    # …{"account":"slow","pinned":false,"redundant":false,"lost":0,"delayed":1,…

She's advised to follow just Scout, who would have brought the story earlier, in one post and not two.

    as $ann /suggestion
    # …"accounts":[{"account":"scout","pinned":false,"followed":false,"posts":1,"gain":1000}],…
    # …"current":{"accounts":2,"posts":2,…},"suggested":{"accounts":1,"posts":1,…
    as $ann /comparison
    # …"link":"https://example.com/ruling","on_topic":true,"outcome":"earlier",…

She copies the suggestion to her draft, and switches to it. A second switch goes back.

    as $ann /draft -X PUT --json '{"from": "suggestion"}'
    as $ann /draft/switch -X POST
    # {"added":["scout"],"dropped":["echo","slow"]}
    as $ann /draft/switch -X POST
    # {"added":["echo","slow"],"dropped":["scout"]}

## How the advice is worked out
A *story* is a page that someone has linked to, and an account *carries* it by posting or reposting it.
Two links are one story if they differ only in the spellings that NOTES.md lists, such as tracking
parameters. A page that's linked in any other way, as with `www.` or through a redirect, is a second story.

Advice is about the *period*, which is today so far and the 30 days before it, in UTC. It replays that
period as if you had followed a list of accounts from its start.

**What a story is worth.** A story is worth 1,000 points if it comes as soon as anyone posts it. If it
comes later, it's worth 1,000 × 6 h / (6 h + delay), rounded down, so six hours late it's worth 500. It
earns points only if it's on your topics, was first posted during the period, and hadn't reached you
before that. A list's *coverage* is the sum of those points, with each story counted once, at its
earliest carry on the list. An account's *gain* is the coverage that it adds to a list.

**The suggestion** starts with the follows that you've *pinned*. It then keeps adding the account with
the most gain per post, among those that fit your *daily limit*. That limit counts posts and reposts on
any topic, on each day of the period. A tie goes to the larger gain, then to an account that you follow,
and then to the first name.

It passes over an account that you've *excluded*, and one that's *full*, which means that it has 10,000
followers and you aren't one of them. You can still follow or list an excluded account, but pinning it
gets 409 `excluded`, and excluding a pin gets 409 `pinned`. You can list a full one too, but the switch
gets 409 `too_many_followers`.

**A follow is redundant** if dropping it alone would have lost or delayed no story, on any topic.

**Your draft** is a list to try out. It has the accounts that you've *listed*, plus your pins.

**Your finds** are the stories that first reached you by your own post during the period. You have them
under every list, so only an account that posted one before you gets any credit for it.

**A post's time** is the clock's, or 1 ms after its story's latest post if that's later. Advice counts a
post or a find that's dated ahead of the clock as one of today's. So the first to carry a story stays
first if the clock is set back, but delays across a change of the clock are only as right as the clock.

## Routes
Bodies are JSON. All but `/join`, `/login` and `/healthz` need the token.

| Route | What it does |
|-|-|
| `POST /join`, `POST /login` | Take `name` and `password`, and return a `token`. If `JOIN_CODE` is set, joining also takes `code`, and gets 403 `wrong_code` if that's missing or wrong |
| `POST /logout`, `DELETE /me` | End the session, or delete the account. Ten minutes after login, that needs `password` |
| `POST /posts` | Posts a `link`, with optional `topics`, and returns its `story` id |
| `POST /stories/:id/reposts` | Reposts a story |
| `GET /accounts/:name/posts` | What an account has posted and reposted, and when |
| `GET /follows`, `PUT /follows/:name`, `DELETE /follows/:name` | Your follows. `PUT` takes `pinned`, true or false |
| `GET /timeline` | Each story once, with when it first reached you (`at`) and from whom (`via`) |
| `GET /preferences`, `PUT /preferences` | Your `topics` and `daily_limit` |
| `GET /suggestion` | The suggested `accounts` in the order they were added, each with the coverage that it added (`gain`) and its `posts`. It has totals for the `current` and `suggested` lists, and `over_limit` if your pins pass your limit |
| `GET /redundancy` | For each follow, whether it's `redundant`, how many stories dropping it alone would have `lost` or `delayed`, and how many of those are `on_topic` |
| `GET /comparison` | Last month's stories, with when each would have come under the `current` and `suggested` lists. The `outcome` of switching is `earlier`, `later`, `never`, `new` or `same`. Narrow it by `?outcome=never` or `?on_topic=true` |
| `PUT /draft` | Replaces what you've listed on your draft, with the names in `accounts`, or with a copy `from` your `suggestion` or your `current` follows |
| `PUT /draft/:name`, `DELETE /draft/:name` | List one account, or take one off. A pin gets 409 `pinned` |
| `GET /draft` | Its `accounts`, totals for the `current` and `draft` lists, and on how many days it's over your limit (`days_over`). `could_add` has the ten best accounts to add, each with its `gain`, its `posts` and the `days_over` with it |
| `GET /comparison?list=draft`, `GET /redundancy?list=draft` | The same advice, with your draft in place of the suggested list or of your follows |
| `POST /draft/switch` | Makes your follows exactly your draft, and returns the names `added` and `dropped`. Your former follows become what's listed, so switching again goes back |
| `GET /exclusions`, `PUT /exclusions/:name`, `DELETE /exclusions/:name` | The `accounts` that you don't want suggested, up to 1,000 |

The comparison is in the order that stories were first posted, and the timeline in the order that they
arrived, each newest first. They come in pages, as do an account's posts, which are newest first too.
Pass `?limit=` (50, up to 200), and a page's `next` as `?from=`.

You may have four requests for advice under way, over all your sessions. That counts suggestions,
comparisons, redundancy, `GET /draft` and copies of the suggestion. Another gets 429 `too_much_advice`.

A failure is `{"error": code, "message": text}`. A write that repeats an `idempotency-key` header gets
the first reply. A key lasts about a day, and doesn't cover a repeated join (409), logout or leaving (401).

## Running it for others
The server listens on `HOST` and `PORT`, and keeps its data in the folder `DATA`. Set `HOSTS` to the names
that it's called by. Behind a proxy, set `STET_BEHIND_PROXY` to `https` or `http`, whichever clients use,
or a stranger's guesses at a member's password can keep that member from logging in.

**Set `JOIN_CODE` to keep strangers out,** and give it to your colleagues. `POST /join` then needs a
`code` that's exactly that text, and members never need it again. If it's set to fewer than 16 characters,
even none, the server doesn't start. Guesses aren't limited, so choose a random one.

Without it, anyone who can reach the server may join, read every account's posts, sway the advice
with their own, and fill the store. 300 accounts that followed each other filled a 1 GB server in a
minute, within every quota. After that nobody can post (507), and no route removes them.

**Give it enough memory.** All rows are kept in memory and none expire, so new ones get 507 near the
server's memory limit (`STET_MEMORY`). A post of a new story takes about 600 bytes, and each timeline that a
story reaches takes about 260 more. So timelines are most of it: if 10,000 members each follow 40
accounts and post 50 times a month, expect up to 5 GB more each month.

Advice reads the whole month at each request. With a million posts of different stories
(slow/flood.py), one takes about 2 s, and up to 500 MB while it runs. Only the process's limit caps
that, and advice gets 503 when there's no room, so set it to well over twice what the rows take.
Copying the suggestion to a draft costs as much, and other members' writes go on meanwhile. While one
member keeps sending 60 such requests at once, another's takes 3 to 10 s on four cores.
slow/largest.sh has the most follows, followers and exclusions that are allowed.

## What's proved
`stet prove` proves all of this, for calls that return. It trusts the server library for sign-in, members,
tables and indexes, and the clock for how long a delay was. The next section says where each proof stops.

**What the advice is based on**
- The period starts at a UTC midnight, 30 days before the time that it's given. Whatever is dated after
  that time counts on the last day.
- The advice uses just the stories that were carried in the period, each once, with all of their posts
  by members who haven't left. It uses your own follows, pins, preferences and exclusions.
- Your timeline alone decides which stories you already had, and which are your finds.

**Coverage and the suggestion**
- Every `coverage` and `gain` follows the formula above, and the suggested accounts' gains add up to the
  list's coverage. A story is never worth less for coming sooner.
- The suggested list starts with all of your pins. Each account after them is new to the list, isn't your
  own, excluded or full, fits your limit and adds some coverage. No other such account would have ranked
  higher, and the list ends just when none is left or it has 1,000 accounts.
- The list takes no day over your limit, unless your pins alone do, and then it adds nothing to that day.
  `over_limit` is true exactly when some day is over.

**Redundancy and the comparison**
- Each follow gets exact counts of the stories that dropping it alone would have lost or delayed, and
  it's redundant exactly when both are 0. Whatever a redundant account carried in the period, you had
  before the period or had found by then, or another account on the list carried it in the period no later.
- An account that only repeated your finds is redundant and gains nothing. No find is counted as lost.
- Given two lists, the comparison has every story that either would have brought, with its earliest carry
  on each. A find is there under both, by your own post or a strictly earlier one. It says `earlier`,
  `later`, `never`, `new` or `same` only when that's true.

**Drafts, switches and exclusions**
- Your draft has just the members whom you've listed or pinned and who haven't left. Its coverage, its
  redundancy and each `days_over` are exact.
- `could_add` has only accounts that would add coverage and aren't your own, excluded, full or on the
  draft. Each is there once, with its exact `gain` and `posts`. They're ranked as in a suggestion, and one
  is left out only for ten that rank higher.
- The step that makes a switch leaves you following just your draft, with just your former follows listed.
  It changes no pin, post, timeline or preference. It refuses just when the draft has over 1,000 accounts
  or a new follow is full, and then it changes nothing.
- Two switches that are both accepted, with nothing changed between them, restore your follows and pins.
- The steps that save a draft or exclusions change nothing else. Each refuses just a list that has your
  own account or over 1,000, or exclusions that have a pin.

**Every change to the store,** by any route or job. Each change is also checked as it's saved.
- Nobody posts in another's name, or alters another's preferences, draft, exclusions, follows or pins,
  other than to end the follows of an account that has left.
- A story never changes, and is added only if no other has the same link once both are respelled.
- A post or a timeline's entry is never edited, and is deleted only once its member has left. The job that
  deletes them checks on every call that the member has.
- A new post is later than its story's others. It has the time that it was saved, or else 1 ms after the
  latest of those.
- When a post is saved, its story has reached its account and every follower. A story reaches a timeline
  in no other way, and has the time of the post that brought it.
- No change leaves an account both pinned and excluded that wasn't before.

**Access**
- Your preferences, your pins, whom you've listed or excluded, and who brought you each story can only be
  read in a request that you signed in to, or in a change to the store that's made for you. Of those rows,
  only a timeline's can be copied to an index. The rows that are looked up for you are your own.
- A member is added only by `POST /join`, after that request has passed the check of the join code. If
  there's a code, the check passes only for a `code` with the same SHA-256 hash. The compiler refuses the
  library's other ways to add a member, which package.stet lists.
- The step that reads the month for advice only ever runs while its request holds one of the server
  library's slots, which are what limit such requests.

## What's only tested
**The routes around the proved advice**
- Each route uses today's period, uses the draft when that's asked for, and sends its answer as JSON.
- The comparison is given the right lists, and its filters, counts, pages and reply are right.
- A reply's `period`, `topics`, `daily_limit`, `pinned`, `followed` and `busiest_day` are right. So are
  its totals of accounts and stories, and its `posts` other than in `could_add`.
- No two members have one name, no account is twice among your follows or on your draft, and none of your
  follows is your own.
- Every find is among the period's stories, and has the time of your post.

**Saving what you asked for.** A server that refused every write would keep the store's rules too.
- A valid post, follow, pin, preference, draft or exclusion is accepted, is saved as it was sent, and
  changes nothing else of yours. For example, excluding an account doesn't unfollow it.
- A copy of the suggestion has the suggested list.
- A switch names the accounts that it added and dropped, and a second one is accepted.
- What was acknowledged is kept, and a switch is whole, through crashes, disk faults and requests at the
  same time.
- Deleting an account clears all of its rows, and old data loses any exclusion of a pin at startup.

**Links, pages and limits**
- Links and topics are respelled by the rules, and a link that matches several stories joins the oldest.
- A timeline's pages leave nothing out, and the quotas hold.
- Each member has four slots for advice, and gets one back however a request ends.
- `JOIN_CODE` is read and handed to the check, the right code is accepted, and it's in no reply, log or file.

**That other members never learn what's private.** The proofs leave three ways open. Your own request could
copy what it reads to somewhere that others see, such as a post. Any code can read the tables' keys and
indexes, which show whom you follow, whether you've saved a draft or exclusions, and which stories reached
you and when. And any code can test an exact guess at a private row. So the tests look for a reply that
gives something away, whether outright or by a count, an order or a refusal. They don't cover timing, or
that anyone can tell when an account is full.

`stet test --scripts` runs the tests. The widest is src/model.tests, which plays random months through the
real server, and checks every timeline and all advice against a plain model. In those months members post,
follow, pin, exclude, edit drafts, switch and leave, and sometimes the clock is set back. src/twins.tests
checks the advice against the real timelines of readers who had the other lists. src/links.tests respells
links at random, and src/join_code.tests tries to join by every route.
