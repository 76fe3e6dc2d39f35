# Who Is Worth Following

An HTTP link-sharing service that suggests a small set of accounts bringing a reader the most
stories soonest, and shows which current follows add nothing. SPEC.md is the brief, and NOTES.md
says how it was read.

## Running it

    stet build
    tmp/main

It listens on `HOST` and `PORT` (127.0.0.1:8080), and keeps its data in the folder `DATA` (data/).
Set `HOSTS` to the names that it's called by. In another shell:

    join() {
      curl -s 127.0.0.1:8080/join --json "{\"name\": \"$1\", \"password\": \"a long password\"}" |
        sed 's/.*"token":"\([^"]*\)".*/\1/'
    }
    as() { token=$1 route=$2; shift 2; curl -s -H "Authorization: Bearer $token" "127.0.0.1:8080$route" "$@"; }
    ann=$(join ann) scout=$(join scout) slow=$(join slow) echo=$(join echo)

    as $ann /preferences -X PUT --json '{"topics": ["law"], "daily_limit": 10}'
    as $ann /follows/slow -X PUT --json '{"pinned": false}'
    as $ann /follows/echo -X PUT --json '{"pinned": false}'
    as $scout /posts --json '{"link": "https://example.com/ruling", "topics": ["law"]}'
    as $slow /posts --json '{"link": "https://example.com/ruling?utm_source=mail"}'
    as $echo /posts --json '{"link": "https://example.com/ruling#top"}'

    as $ann /redundancy    # echo adds nothing
    as $ann /suggestion    # follow scout
    as $ann /comparison    # the ruling would have come earlier

## Routes
Bodies are JSON. All but `/join`, `/login` and `/healthz` need the token.

| Route | What it does |
|-|-|
| `POST /join`, `POST /login` | Take `name` and `password`, and return a `token` |
| `POST /logout`, `DELETE /me` | End the session, or delete the account. Ten minutes after login, that needs `password` |
| `POST /posts` | Posts a `link`, with optional `topics`, and returns its `story` id |
| `POST /stories/:id/reposts` | Reposts a story |
| `GET /accounts/:name/posts` | What an account has posted and reposted, and when |
| `GET /follows`, `PUT /follows/:name`, `DELETE /follows/:name` | Your follows. `PUT` takes `pinned`, true or false |
| `GET /timeline` | Each story once, with when it first reached you (`at`) and from whom (`via`) |
| `GET /preferences`, `PUT /preferences` | Your `topics` and `daily_limit` |
| `GET /suggestion` | The suggested `accounts` in the order they were added, each with the coverage that it added (`gain`) and its `posts`. It has totals for the `current` and `suggested` lists, and `over_limit` if your pins pass your limit |
| `GET /redundancy` | For each follow, whether it's `redundant`, how many stories dropping it alone would have `lost` or `delayed`, and how many of those are `on_topic` |
| `GET /comparison` | Last month's stories, with when each would have come under the `current` and `suggested` lists. The `outcome` of switching is `earlier`, `later`, `never`, `new` or `same`. Narrow it by `?outcome=never` or `?on_topic=true` |

Posts, the timeline and the comparison come newest first, in pages. Pass `?limit=` (50, up to 200),
and a page's `next` as `?from=`. A failure is `{"error": code, "message": text}`. A write that
repeats an `idempotency-key` header gets the first reply.

## What's proved
These are proved of the functions that work out the advice, for any stories that they're given.
Reading the stories, follows and topics out of the store, and putting the answers into replies, is
only tested.

- Under a list, a story comes at the earliest time that an account on it carried it, and the coverage
  that it earns is that one carry's. Coming sooner never earns less.
- If an account is found redundant, then whatever it carried in the period had already come from the
  list, or came from another account on it at the same moment. Any other account was alone in
  bringing some story first. The counts of lost and delayed stories are only tested.
- Every pinned account is on the suggested list.
- On each day, the suggested accounts' posts add up to no more than the limit, or than the pinned
  accounts' own if that's more. Counting each account's posts by day is only tested.
- The account that's chosen in a round fits the limit and adds some coverage, and no other that fits
  adds more per post. One is chosen whenever there is one. Working out what each account offers,
  keeping track of what's covered, breaking ties and ending the rounds are only tested.
- Given a story's two times, "earlier", "later", "never", "new" and "same" are each said only when true.
- The contents of a member's preferences, pins and timeline entries can only be read in a request
  that they signed in to. That leaves out the tables' keys and indexes, so hiding whom they follow,
  and which stories reached them when, is only tested.

## What's checked as it runs
The store refuses any change that posts in another's name, moves the time of a post or an arrival,
delivers a story from an account that the reader doesn't follow, or alters someone else's
preferences or follows (other than to end the follows of an account that has left).

## What's only tested
Besides the above: recognizing a link or a topic, delivering each post to every follower, the limits,
deleting an account, and keeping what was acknowledged through crashes, disk faults and requests
at the same time. src/model.tests checks all three kinds of advice against a plain model.

## Size
All rows are kept in memory and none expire, so the server refuses new ones with 507 as it nears its
memory limit (`STET_MEMORY`). Advice reads the whole month at each request. With 10,000 members and
half a million posts in the month (slow/largest.sh), the server took 370 MB, and a suggestion took
under 2 s and 65 MB more. A request may take 256 MB, so expect that to run out at about two million
posts a month.
