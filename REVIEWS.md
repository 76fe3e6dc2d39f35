# Reviews

## 2027-01-09, after exclusions (8807e1a)
**No bug was found.**

### What was tried
On the built server, unless it says otherwise:
- 40 random runs of posts, pins, exclusions, drafts, switches, leaving and kills. A model written for
  this review agreed with all the advice, lists and pages at each of 3,159 checks.
- About 50 odd names on every route that takes one, 70 odd links, odd topics, queries and join codes,
  and bodies near their limits.
- A stranger, another member's cursor, repeated and reused idempotency keys, 16 switches at once under
  one key, and 300 posts at once against the quota.
- Two servers on one folder, a journal cut short, a full store, and a kill just after 145 members left.
- A million posts and 10,000 followers, with a suggestion of 1,000 accounts. Advice took 1 to 4 s.
- In scenes that aren't committed: midnight at the period's end, and a clock that's set back.

### For the owner to decide
Each was seen, and is either deliberate or the server library's way. Those that matter most are first.
1. **A pin brings an excluded account back, and unpinning doesn't take it off a copy.** Ann pins Bo and
   excludes him. He's still suggested, which is NOTES.md's open question. She copies the suggestion, and
   then unfollows him, which unpins him. He's off her suggestion but still on her draft, and her next
   switch follows him again. NOTES.md does say that a copy lists pins, but its question reads as if he'd
   be in the copy only "until I unpin it". Should a copy list a pin that's excluded?
2. **One member can hold up others' advice on a large site.** With a million posts and `STET_MEMORY=8G`,
   one member kept 20 `GET /suggestion` open, and Ann's got 504 after 30 s. Sixty copies of the
   suggestion did the same, and she could still read her timeline and save. NOTES.md says that it takes
   a few readers, and that others wait or get 429.
3. **A suggestion may be one that can't be switched to.** An account with 10,000 followers was suggested
   first, and switching to the copy got 409 `too_many_followers`. Excluding it and copying again worked.
4. **A copy that runs out of memory gets 500, where the documents name only 503.** With a million posts
   and `STET_MEMORY=2G`, eight members kept copying their suggestions. Four of 61 copies got 500 `unsure`,
   "it may have been done". The server stayed up.
5. **A journal that's cut short after a crash loses posts, and the server still starts.** After a kill,
   cutting the journal in half left 43 of 100 acknowledged posts, with at most a log line about a torn
   end. After a clean stop, the same cut is refused.
6. **Strangers can fill the store if there's no join code,** as README.md warns. With 256 MB, 150 accounts
   did so in 7 s, and Ann's post got 507.
7. **A clock that's set back gets the first poster called redundant.** Bo posts a link, the clock goes
   back an hour, and Cy posts it. Ann's timeline has it via Bo, and yet he's redundant.
8. **A copy that's under way lists an account that's excluded meanwhile.** With a million posts, that's a
   window of about 3 s.

Smaller things:
- For about 10 ms after a followed account leaves, it still counts toward the 1,000 follows (409).
- A `from` that isn't a cursor gets the timeline's first page, and not 400.
- `/wiki/A_(b)` and `/wiki/A_%28b%29` are two stories, and so are `/app#/p` and `/app#/p?utm_source=x`.
  `/a?utm_source=x;id=2` and `/a?utm_source=x;id=3` are one.

### What's called proved
Five slips were planted together in a scratch copy, and `stet prove` still passed. None is in the program.
- Excluding an account also unfollowed it.
- Listing an account on the draft also deleted the reader's preferences.
- A follow was saved with the opposite of the `pinned` that was sent.
- A post was published with its poster's private topics added.
- Each of a draft's accounts was given to the advice twice, which would double its posts for `days_over`.

README.md's wording ruled out the first two and the last, and didn't name the others as gaps.

## 2027-01-09, a second look (63f3f3c)
**One small bug was found,** and it needs the machine's clock to be set back.

### The bug
**After the clock is set back by less than a minute, a first poster is called redundant.**
- **Input,** in a scene: Ann follows Bo and Cy, and the clock then goes back 40 s. Bo posts `/b` 5 s later,
  and Cy posts it 20 s after him. An hour on, Ann asks for `/redundancy`.
- **Right answer:** Bo has `delayed` 1 and isn't redundant. He was 20 s sooner, both really and by the
  machine's clock. Rule 2 says so, and NOTES.md excuses only a clock that's set back by *over* a minute.
- **What it did:** both posts got the time 09:00:00.102, and both accounts were redundant, though Ann's
  timeline had `/b` via Bo.
- **Also:** if Bo posts `/a` just before the clock goes back 40 s, and Ann asks at once, he's redundant
  while `/a` is in her timeline by him alone. That one comes right when the clock has caught up.

### What was tried
This review looked where the one above didn't. On the built server, unless it says otherwise:
- Data saved by the first release (7a305ed), carried through f0ac60e to this one, with links in their old
  spellings. Nothing was lost. Older releases refused the data once it had an exclusion, and left it whole.
- 24 kills and stops amid 16 writers, and 8 more kills soon after a launch. All 120,403 acknowledged posts
  were kept, and 20 readers' timelines, read page by page, were exact.
- A data folder reached through a link, and one replaced while in use. Writes then got 503.
- Every ASCII character in each part of a link. Of 18,426 random links that were posted again as they were
  returned, none made a second story.
- Advice straight after a post, 1,500 times. Bad requests, which put no followed name or topic in the log.
- A full store: logging in, reading, switching, leaving and a restart.
- 12,000 members and a million posts, many of the same stories. Advice took under 2 s, even with 1,000 pins.
  With eight readers asking and `STET_MEMORY=3G`, no post or login was refused. An account with 10,000
  followers sent 200 posts, 50 at a time, in 36 s, and another member's writes waited 0.4 s at most.
- In scenes that aren't committed: a clock that was ten days fast, and an idempotency key a day later.

### For the owner to decide
Each was seen, and is either deliberate or the server library's way. Those that matter most are first.
1. **Behind a proxy, a stranger can keep a member from logging in,** unless `STET_BEHIND_PROXY` is set. While
   one kept guessing Ann's password, 9 of her 10 logins got 429. With the setting, all ten worked. The log
   names it, and README.md doesn't.
2. **README.md promises too much for `idempotency-key`.** It says that a repeated write gets the first reply.
   A switch that was repeated after 23 hours did, but after 25 it ran again, and so switched back. A repeated
   `POST /join` gets 409 `taken`, and a repeated `DELETE /me` or `POST /logout` gets 401.
3. **A suggestion can have an account that's redundant on that same list.** Cy posts `/a`, and Bo does an
   hour later. Cy also posts `/b`, and repeats a find of Ann's. She's suggested Bo and then Cy, and switches.
   Redundancy then says that Bo adds nothing, and the suggestion still puts him first. That follows from the
   brief's way of building the list. Should such an account be dropped at the end?
4. **On a full store, a switch may work and switching back may not.** Ann went from 29 follows to 5, and
   her next switch got 507.
5. **A leaver's private rows stay on disk for a while.** Ann's topic was still in the data folder after she
   had left and the server had stopped. The library erases it within a day, where NOTES.md says "deleted".

Smaller things:
- The comparison's "newest first" goes by when anyone first posted a story, and the timeline's by when it
  arrived. So a story that tops the timeline can come last in the comparison.
- A script's repost often gets the same millisecond as the post, and then both accounts are redundant.
- `topics` sent with a repost are dropped, with 201. `/suggestion?list=draft` ignores `list`.
