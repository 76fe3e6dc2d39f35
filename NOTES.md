# Notes

## Open questions
SPEC.md is a brief. These are the readings that were chosen, for the owner to confirm.

- **Is the daily limit a cap or an average?** A cap, on posts and reposts of any topic: the suggested
  list has to fit it on every UTC day of the period. So one busy day can rule an account out.
- **What if the pinned accounts alone go over the limit?** They're kept and the reply says so. No
  account is added that posted on a day that they filled.
- **Does "lost or delayed nothing" mean nothing on the reader's topics?** No, nothing at all. An
  account that only brings stories on other topics isn't called redundant.
- **What is "last month"?** Today so far and the 30 UTC days before it, not the last calendar month.
- **How much is "timely" worth?** A story is worth 1,000 points if it comes as soon as anyone posts
  it, and 1,000 × 6 h / (6 h + delay), rounded down, if it comes later.
- **When has a story "reached" an account?** When the account, or one that it followed at that time,
  first posted or reposted it. An account "carries" a story only by posting or reposting it.

## Rules that must always hold
1. A story counts once toward my coverage, at the earliest time that an account on the list carried it.
2. I'm never told that an account is redundant if dropping it alone would have lost or delayed a story.
3. An account that I pinned is always on my suggested list.
4. A suggestion never takes a day over my limit. Only my own pins can.
5. Each account that's suggested is the one that added the most new, timely coverage per post.
6. The time that a story first reached me, or that someone carried it, is never rewritten or lost.
7. Nobody else can read or change my topics, follows, pins or timeline, or post in my name.
