# Reviews

## 2027-01-09, after exclusions (8807e1a)
**No bug was found.**

### What was tried
On the built server, unless it says otherwise:
- 40 random runs of posts, pins, exclusions, drafts, switches, leaving and kills. A model written for
  this review agreed with all the advice, lists and pages at each of 3,159 checks.
- About 50 odd names on every route that takes one, 70 odd links, odd topics, queries and join codes,
  and bodies near their limits.
- A stranger, another member's cursor, repeated and reused idempotency keys, 16 switches at once under
  one key, and 300 posts at once against the quota.
- Two servers on one folder, a journal cut short, a full store, and a kill just after 145 members left.
- A million posts and 10,000 followers, with a suggestion of 1,000 accounts. Advice took 1 to 4 s.
- In scenes that aren't committed: midnight at the period's end, and a clock that's set back.

### For the owner to decide
Each was seen, and is either deliberate or the server library's way. Those that matter most are first.
1. **A pin brings an excluded account back, and unpinning doesn't take it off a copy.** Ann pins Bo and
   excludes him. He's still suggested, which is NOTES.md's open question. She copies the suggestion, and
   then unfollows him, which unpins him. He's off her suggestion but still on her draft, and her next
   switch follows him again. NOTES.md does say that a copy lists pins, but its question reads as if he'd
   be in the copy only "until I unpin it". Should a copy list a pin that's excluded?
2. **One member can hold up others' advice on a large site.** With a million posts and `STET_MEMORY=8G`,
   one member kept 20 `GET /suggestion` open, and Ann's got 504 after 30 s. Sixty copies of the
   suggestion did the same, and she could still read her timeline and save. NOTES.md says that it takes
   a few readers, and that others wait or get 429.
3. **A suggestion may be one that can't be switched to.** An account with 10,000 followers was suggested
   first, and switching to the copy got 409 `too_many_followers`. Excluding it and copying again worked.
4. **A copy that runs out of memory gets 500, where the documents name only 503.** With a million posts
   and `STET_MEMORY=2G`, eight members kept copying their suggestions. Four of 61 copies got 500 `unsure`,
   "it may have been done". The server stayed up.
5. **A journal that's cut short after a crash loses posts, and the server still starts.** After a kill,
   cutting the journal in half left 43 of 100 acknowledged posts, with at most a log line about a torn
   end. After a clean stop, the same cut is refused.
6. **Strangers can fill the store if there's no join code,** as README.md warns. With 256 MB, 150 accounts
   did so in 7 s, and Ann's post got 507.
7. **A clock that's set back gets the first poster called redundant.** Bo posts a link, the clock goes
   back an hour, and Cy posts it. Ann's timeline has it via Bo, and yet he's redundant.
8. **A copy that's under way lists an account that's excluded meanwhile.** With a million posts, that's a
   window of about 3 s.

Smaller things:
- For about 10 ms after a followed account leaves, it still counts toward the 1,000 follows (409).
- A `from` that isn't a cursor gets the timeline's first page, and not 400.
- `/wiki/A_(b)` and `/wiki/A_%28b%29` are two stories, and so are `/app#/p` and `/app#/p?utm_source=x`.
  `/a?utm_source=x;id=2` and `/a?utm_source=x;id=3` are one.

### What's called proved
Five slips were planted together in a scratch copy, and `stet prove` still passed. None is in the program.
- Excluding an account also unfollowed it.
- Listing an account on the draft also deleted the reader's preferences.
- A follow was saved with the opposite of the `pinned` that was sent.
- A post was published with its poster's private topics added.
- Each of a draft's accounts was given to the advice twice, which would double its posts for `days_over`.

README.md's wording ruled out the first two and the last, and didn't name the others as gaps.
