# Notes

## Open questions
None.

## Rules that must always hold
1. A story counts once toward my coverage, at the earliest time that an account on the list carried it.
   A post that comes after I found the story myself never counts for its account in my advice.
2. I'm never told that an account is redundant if dropping it alone would have lost or delayed a story.
3. An account that I pinned is always on my suggested list, and I can't have one both pinned and excluded.
4. A suggestion never takes a day over my limit. Only my own pins can.
5. I'm never suggested, or offered in `could_add`, my own account, one that I've excluded, or one that I
   don't follow and that has no room for me. Of the others that fit my limit, each that's suggested after
   my pins is the one that added the most new, timely coverage per post.
6. The time that a story first reached me, or that someone carried it, is never rewritten or lost,
   except that a member's own posts and timeline go when they leave.
7. Whoever carried a story first is first in my advice, whatever the clock does.
8. A post reaches everyone who follows its account at that moment, unless the story had already.
9. Two links that differ only in the spellings below never make a new, second story.
10. Nobody else can read or change my topics, follows, pins, timeline, draft or exclusions, or post in my
    name. My exclusions change nobody else's advice.
11. My draft changes none of my follows, timeline or other advice until I switch.
12. A switch happens whole or not at all, even in a crash, and never drops or unpins a pin. Two switches,
    with nothing changed between them, leave exactly the follows and pins that I had.
13. While a join code is set, nobody becomes a member without it.
14. No member has more than four requests for advice under way, over all their sessions.

## Other rules that a user would notice
**Joining and leaving**
- The join code is checked before anything else in the body. One that isn't text, or a body that can't
  be read, gets the same 403 as a wrong one. With no code set, a `code` that's sent is ignored.
- Setting or changing the code removes nobody, but someone who has left needs it to join again.
- When a member leaves, their posts, follows, preferences, draft, exclusions and timeline are deleted.
  The links that they shared stay as stories and in others' timelines, with no `via`. Everyone's advice
  is then worked out without them.
- A leaver is off every draft and everyone's exclusions at once, and a newcomer with their name isn't on
  those. Their id, though not their name, stays in each stored list until that's next changed.

**Stories and topics**
- Two links are one story if they differ only in the case of the scheme or host, a dot after the host,
  a default port, `.` and `..` in the path, a spare `?` or `&`, tracking parameters (`utm_*`, `fbclid`,
  `gclid`, `mc_cid`, `mc_eid`, `msclkid`) or a fragment. A fragment is kept only if it has a `/` or
  starts with `!`, so `#gid=1` and `#gid=2` are one story. `http` and `https`, or a final `/`, make two.
- A parameter that has a `;` is never tracking. An escaped one, `%3B`, doesn't count.
- A fragment ends at its first `:~:`. After its first `?`, tracking parameters and a spare `?` or `&` go,
  as in a query. What's left is kept or dropped by the rule above.
- In the path, the query and the fragment, an escape of an ASCII letter, a digit, `-`, `.`, `_`, `~`,
  `(`, `)` or `'` is that character, and a new story's link has it plain. Any other stays an escape, in
  upper case, so `%2f` is `%2F` and isn't `/`. A query's `%` that starts no escape is written `%25` if it
  would otherwise start one, so `?%%341` is `?%2541`, and not `?A`.
- Stories are never merged, so two old ones may be the same page. A newly posted link joins the oldest
  that it matches, even if its poster has carried the other. A repost goes to the story that it names.
- A link is http or https, with an ASCII host, no user name or password, and at most 4,000 bytes.
- Posting a link that's already a story is a repost with topics. An account carries a story once, and
  a second try gets 409.
- A story has every topic that anyone posted it with. Topics ignore case and surrounding spaces.
- A post's link and topics are trusted. Anyone can give any story a topic, and an account that posts
  made-up links on a reader's topics is first with all of them.
- A reader with no topics wants every story. A new reader has none, and a daily limit of 20.

**Follows and the timeline**
- Any member may see an account's posts and follow it. Nobody can follow themselves.
- Only a follow can be pinned, and unfollowing unpins it. A pinned account may still be called redundant.
- Following brings no earlier posts, and unfollowing takes none away.
- The clock is the machine's, but for posts it stands still through a step back of up to a minute.
- Follows, drafts and exclusions are in the order of their names' bytes, so `Zed` comes before `ann`.

**Advice**
- A reply's `period.end` is the clock's time. A post or a find that's dated after that keeps its own
  time, in replies and delays.
- Since a list is replayed as if it had been followed all month, an account that really brought a story
  first can be called redundant because of one that was followed later. The comparison also differs from
  the recorded timeline if the reader changed their follows in the period, or one of those has left.
- Accounts that always tie are each redundant, though dropping them all would lose stories.
- A post of a find that isn't strictly earlier than the reader's, or of a story that had reached them
  before the period, counts for nothing, but still uses up the limit.
- An older story that the reader didn't have comes with its first post in the period. It earns no
  coverage, but counts in the comparison and for redundancy.
- The reader's post of a story that had already reached them counts for nothing. No post of their own
  adds to a list's `posts`, `busiest_day`, `stories` or `coverage`.
- A suggestion may keep an account that later picks made redundant.
- A suggestion changes no follows, and holds no room. So a switch to a copy of it is still refused if one
  of its accounts has filled up since.
- Each page of a comparison is worked out afresh, and names the lists that it used. Its `counts` follow
  `on_topic`, and not `outcome` or the page.

**The draft**
- At first nothing is listed. Unpinning takes an account off the draft unless it's listed.
- A draft may go over the daily limit. `could_add` judges each account alone against the draft, whether
  or not it fits the limit.
- Copying the suggestion or the current follows lists their pins too, and so does a switch.
- A request is refused for its first unknown name, then for the reader's own, and then for listing over
  1,000. Repeats, and pins that aren't listed, don't count toward that. A refusal changes nothing.
- A pin can't be taken off, even if it's listed too. Taking off the reader's own name gets 404.
- A null `accounts` or `from` counts as left out.
- `list` may only be `draft`. An empty one gets 400, though an empty filter is ignored.
- A switch is refused first for a draft of over 1,000 accounts, and then for a new follow that's full. So
  switching back is refused if a dropped account has filled up meanwhile.

**Exclusions**
- Following, listing or switching to an excluded account doesn't end the exclusion. Its posts still give
  a story its topics and the time that delay is counted from, and count as usual on any list that has it.
- A copy of the suggestion that's already under way may list an account that's excluded meanwhile.
- Excluding is refused for an unknown name (404), then for the reader's own (409 `self_exclusion`) or a
  pin, and then for going over 1,000 (409 `too_many_exclusions`). A repeat is accepted even at the limit.
- Pinning an excluded account is refused before either limit on follows, and doesn't follow it.

**Limits**
- An account may post or repost 200 times in 24 hours (429), follow 1,000 accounts and have 10,000
  followers (409). A post that's dated ahead of the clock counts toward the 200 until 24 hours after its
  time.
- On a large site, several readers who keep asking for advice can make others wait, or get 429 or 503.
- A copy of the suggestion keeps its place among the four until it's saved, and is saved even if its
  client hangs up. A repeat under an idempotency key takes a place too. A bad query or body gets its 400
  before any 429.
- `PUT /draft` may have a body of 1 MiB, which any 1,000 names fit in. Other routes take 64 KiB (413).
- A topic has 1 to 50 characters, both as it's typed and as it's saved, where ß is ss. A post may have
  10, and a reader 100. A daily limit is 1 to 10,000.

**Storage**
- On a full store, a switch may work and switching back get 507.
- A copy of the suggestion that runs out of memory may get 500 `unsure`.
- A leaver's rows stay in the data files for up to a day.
- A journal that's cut short after a crash opens with posts missing.
