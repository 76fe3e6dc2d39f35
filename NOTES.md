# Notes

## Open questions
None.

## Rules that must always hold
1. A story counts once toward my coverage, at the earliest time that an account on the list carried it,
   unless I had found it by then (rule 9).
2. I'm never told that an account is redundant if dropping it alone would have lost or delayed a story.
3. An account that I pinned is always on my suggested list.
4. A suggestion never takes a day over my limit. Only my own pins can.
5. Each account that's suggested is the one that added the most new, timely coverage per post, among
   those that I haven't excluded and that I follow or that have room for me (rule 19).
6. The time that a story first reached me, or that someone carried it, is never rewritten or lost,
   except that a member's own posts and timeline go when they leave.
7. Nobody else can read or change my topics, follows, pins or timeline, or post in my name.
8. A post reaches everyone who follows its account at that moment, unless the story had already.
9. A post that comes after I found a story myself never counts for its account in my advice.
10. Two links that differ only in the spellings below never make a new, second story.
11. While a join code is set, nobody becomes a member without it.
12. A switch happens whole or not at all, even in a crash, and never drops or unpins a pin.
13. Two switches, with nothing changed between them, leave exactly the follows and pins that I had.
14. Nobody else can read or change my draft, and until I switch, it changes none of my follows, timeline
    or other advice.
15. An account that I've excluded is never suggested to me or offered in `could_add`. I can't have an
    account both pinned and excluded.
16. Nobody else can read or change my exclusions, and they change nobody else's advice.
17. Whoever carried a story first is first in my advice, whatever the clock does.
18. No member has more than four requests for advice under way, over all their sessions.
19. Any account that's suggested or offered in `could_add` is one that I follow, or that has room for me.

## Other rules that a user would notice
**Joining**
- The join code is checked before anything else in the body. One that isn't text, or a body that can't
  be read, gets the same 403 as a wrong one. With no code set, a `code` that's sent is ignored.
- Setting or changing the code removes nobody. Someone who has left needs it to join again.
- The code is in no reply, log or saved file. Wrong codes aren't slowed down.

**Stories and topics**
- Two links are one story if they differ only in the case of the scheme or host, a dot after the host,
  a default port, `.` and `..` in the path, a spare `?` or `&`, tracking parameters (`utm_*`, `fbclid`,
  `gclid`, `mc_cid`, `mc_eid`, `msclkid`) or a fragment. A fragment is kept only if it has a `/` or
  starts with `!`, so `#gid=1` and `#gid=2` are one story. `http` and `https`, `www.` and a final `/`
  make different stories.
- A parameter that has a `;` is never tracking. An escaped one, `%3B`, doesn't count.
- A fragment ends at its first `:~:`. After its first `?`, tracking parameters and a spare `?` or `&` go,
  as in a query. What's left is kept or dropped by the rule above.
- In the path, the query and the fragment, an escape of an ASCII letter, a digit, `-`, `.`, `_`, `~`,
  `(`, `)` or `'` is that character, and a new story's link has it plain. Any other stays an escape, in
  upper case, so `%2f` is `%2F` and isn't `/`. A query's `%` that starts no escape is written `%25` if it
  would otherwise start one, so `?%%341` is `?%2541`, and not `?A`.
- Stored stories keep their ids, links and posts, and are never merged, so two old ones may be the same
  page. A newly posted link joins the oldest that it matches, even if its poster has carried the other.
  A repost goes to the story that it names.
- A link is http or https, with an ASCII host, no user name or password, and at most 4,000 bytes.
- Posting a link that's already a story is a repost with topics. An account carries a story once, and
  a second try gets 409. A post can't be edited or deleted.
- A story has every topic that anyone posted it with. Topics ignore case and surrounding spaces.
- A post's link and topics are trusted. Anyone can give any story a topic, and an account that posts
  made-up links on a reader's topics is first with all of them.
- A reader with no topics wants every story. A new reader has none, and a daily limit of 20.

**Follows and the timeline**
- Any member may see an account's posts and follow it. Nobody can follow themselves.
- Only a follow can be pinned, and unfollowing unpins it. A pinned account may still be called redundant.
- An account carries a story only by posting or reposting it. A story reaches a member when they, or
  an account that they follow at that time, first carry it.
- Following brings no earlier posts, and unfollowing takes none away. A timeline is kept forever.
- The clock is the machine's, but for posts it stands still through a step back of up to a minute.
  A timeline has each story at its post's time, and is in the order of those times.
- Posts that an earlier release saved keep their times, even if those tie or are out of order.
- When a member leaves, their posts, follows, preferences, draft, exclusions and timeline are deleted.
  The links that they shared stay as stories and in others' timelines, with no `via`. Everyone's advice
  is then worked out without them.

**Advice**
- The period, or "last month", is today so far and the 30 UTC days before it. Its `end` in a reply is
  the clock's time. A post or a find that's dated after that keeps its own time, in replies and delays.
- A follow is judged by today's list, as if that had been followed all month. So an account that really
  brought a story first can be called redundant because of one that was followed later.
- Both lists are replayed as if the reader had switched to them as the period started. So the
  comparison differs from the timeline that was recorded if they changed their follows during the
  period, or an account that they followed has left.
- A story is the reader's *find* if it first reached their timeline during the period, by their own
  post or repost. Under every list they have it from then, and another account can bring it only by a
  post that's strictly earlier. Any other post of it earns nothing and doesn't keep its account from
  being redundant, though it uses up the limit.
- So dropping an account can delay a find, but never lose it. The comparison lists every find, as
  `same`, `earlier` or `later`, and `via` the reader on a list that has no earlier post of it.
- The reader's post of a story that had already reached them counts for nothing. No post of their own
  adds to a list's `posts`, `busiest_day`, `stories` or `coverage`.
- A story that had reached the reader before the period can't come again, so it counts for nothing,
  though posts of it still use up the limit. Any other comes with its first post in the period.
- Only stories first posted during the period earn coverage. An older one that the reader didn't have
  still counts in the comparison and for redundancy.
- A story is worth 1,000 points if it comes as soon as anyone posts it, and 1,000 × 6 h / (6 h + delay),
  rounded down, if it comes later.
- Redundancy is about every topic, so an account that only brings stories on others isn't redundant.
- Accounts that always tie are each redundant, though dropping them all would lose stories.
- The daily limit is a cap on posts and reposts of any topic, which the suggested list has to fit on
  every UTC day of the period. If the pins alone go over it, they're kept, the reply says so, and no
  account is added that posted on a day that they filled.
- Any account may be suggested but the reader's, one that they've excluded and one with no room for them.
  One that doesn't fit the limit is passed over, and the list ends when none that fits adds anything, or
  at 1,000 accounts.
- A suggestion may keep an account that later picks made redundant.
- Room is judged as the advice is worked out, and isn't held. So a switch to a copy of the suggestion is
  still refused if one of its accounts has filled up since.
- A tie in coverage per post goes to the larger gain, then to a current follow, then to the first name.
- A suggestion changes no follows. Each page of a comparison is worked out afresh, and names the lists
  that it used. Its `counts` follow `on_topic`, and not `outcome` or the page.

**The draft**
- A reader's draft is the accounts that they've *listed*, at first none, plus their pins at the moment.
  Unpinning takes an account off unless it's listed. It may go over the daily limit.
- Copying the suggestion or the current follows lists their pins too, and so does a switch.
- A request is refused for its first unknown name, then for the reader's own, and then for listing over
  1,000. Repeats, and pins that aren't listed, don't count toward that. A refusal changes nothing.
- A pin can't be taken off, even if it's listed too. Taking off the reader's own name gets 404.
- A null `accounts` or `from` counts as left out.
- An account that leaves is off every draft at once, and a newcomer with its name isn't on them. Its
  id, though not its name, stays in a stored draft until that's next changed.
- A draft is judged by the rules for advice. `could_add` judges each account alone against the draft,
  whether or not it fits the limit, and breaks ties as a suggestion does, so it never has more than ten.
- `list` may only be `draft`. An empty one gets 400, though an empty filter is ignored.
- A switch makes the follows exactly the draft, and lists the former follows. New follows aren't pinned.
  It's refused if the draft has over 1,000 accounts, and otherwise if a new follow has no room for a
  follower. So switching back is refused if a dropped account has filled up meanwhile.
- The order of names is that of their bytes, as for follows, so `Zed` comes before `ann`.

**Exclusions**
- The suggestion, the comparison's suggested list, a copy of the suggestion and `could_add` pass over
  an excluded account for the next best. A copy that's already under way may still list it.
- Excluding isn't blocking. The account can still be followed, listed and switched to, and none of
  those ends the exclusion. Its posts still give a story its topics and the time that delay is
  counted from, and count as usual on any list that has it.
- Excluding is refused for an unknown name (404), then for the reader's own (409 `self_exclusion`) or a
  pin (409 `pinned`), and then for going over 1,000 (409 `too_many_exclusions`). A repeat is accepted
  even at the limit.
- Pinning an excluded account gets 409 `excluded`, before either limit on follows, and doesn't follow it.
- If stored data has an account both pinned and excluded, the server deletes that exclusion as it starts.
- An account that leaves is off everyone's exclusions at once, and a newcomer with its name isn't on
  them. Its id, though not its name, stays in a reader's stored exclusions until those next change.
- Their names are in the order of their bytes, as for follows.

**Limits**
- An account may post or repost 200 times in 24 hours (429), follow 1,000 accounts and have 10,000
  followers (409). That last refusal and the advice show that an account is full, though not who follows
  it. A post that's dated ahead of the clock counts toward the 200 until 24 hours after its time.
- A reader may ask for advice as often as they like, and it's never cached. On a large site, several
  who keep asking can still make others wait for theirs, or get 429 or 503.
- A copy of the suggestion keeps its place among the four until it's saved, and is saved even if its
  client hangs up. A repeat under an idempotency key takes a place too. A bad query or body gets its 400
  before any 429.
- `PUT /draft` may have a body of 1 MiB, which any 1,000 names fit in. Other routes take 64 KiB (413).
- A topic has 1 to 50 characters, both as it's typed and as it's saved, where ß is ss. A post may have
  10, and a reader 100. A daily limit is 1 to 10,000.

**Storage**
- On a full store, a switch may work and switching back get 507.
- A copy of the suggestion that runs out of memory may get 500 `unsure`.
- A leaver's rows stay in the data files for up to a day.
- A journal that's cut short after a crash opens with posts missing.
