# Notes

## Open questions
SPEC.md doesn't settle these. Each has the answer that the program gives today.

- **Is a booking also a click?** No. It counts as a booking whether or not its click ever arrives,
  and no click is made up for it. But a search that led to a booking is never called a dead end.
- **When has a search "ended"?** Clicks may come much later, so there is no cutoff. A search is
  without a click from when it's posted until its first click or booking counts.
- **Can one search have the same listing twice,** as an advertisement and as a result? No. A click
  couldn't be given to one of the two positions, so such a search is refused.
- **Is a listing's appeal the same for every query?** It's taken to be, on each device. If a ranker
  shows a listing high for the queries that it suits and low for others, the top positions'
  advantage is overstated. Shuffling some results, or running two rankers side by side, reduces that.
- **How long is data kept?** For good, including a click whose search never arrives.

## Rules that must always hold
1. A click or a booking counts only for a listing that was shown in that search.
2. It counts at most once, however often it's sent.
3. Nothing that I was told is saved gets lost, and the order in which things arrive doesn't change
   the reports.
4. A result that was never displayed doesn't count as ignored.
5. Positions with no shared listings to connect them are never compared.
6. A listing doesn't look more appealing just because it was shown higher.
7. Only the site can post, and only engineers and analysts can read.
