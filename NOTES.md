# Notes

## Open questions
SPEC.md doesn't settle these. Each has the answer that the program gives today.

- **Should a ranker lose by returning fewer results?** It doesn't in `adjusted_dcg`, since a site may
  post only the results that it displayed, and so a short list looks like one that wasn't scrolled.
  It shows in `search_click_rate`, which isn't adjusted for how much was displayed.
- **May the order of arrival decide which post is refused?** It does, in two cases, so rule 3 holds
  of the posts that were saved and not of all that were sent. Of two searches that contradict each
  other under one id, the first is kept. And once a search id is at its quota, a click is refused
  if it comes before the post that displays its listing, but counts if it comes after. The site
  gets 409 in both cases. Without the quota, one search's row could grow without limit.
- **Does a position help bookings as much as it helps clicks?** It's taken to. If it helps them
  more, `booking_appeal` still favors the listings that were shown higher.
- **Is a booking also a click?** No. It counts as a booking whether or not its click ever arrives,
  and no click is made up for it. But a search that led to a booking is never called a dead end.
- **When has a search "ended"?** Clicks may come much later, so there is no cutoff. A search is
  without a click from when it's posted until its first click or booking counts.
- **Can one search have the same listing twice,** as an advertisement and as a result? No. A click
  couldn't be given to one of the two positions, so such a search is refused.
- **Is a listing's appeal the same for every query?** It's taken to be, on each device. If a ranker
  shows a listing high for the queries that it suits and low for others, the top positions'
  advantage is overstated. Shuffling some results, or running two rankers side by side, reduces that.
- **Should older searches' queries be respelled?** They aren't, since a saved search never changes.
  One that was saved with İ, ı or a non-ASCII space kept apart has its own row in `/dead-ends`.
- **Must the pages of a report agree with each other?** They needn't. Each shows the data as it is
  then, so a row that moves between two reads may be on both pages, or on neither.
- **How long is data kept?** For good, including a click whose search never arrives.

## Rules that must always hold
1. A click or a booking counts only for a listing that was shown in that search.
2. It counts at most once, however often it's sent.
3. Nothing that I was told is saved gets lost, and the order in which things arrive doesn't change
   the reports.
4. A result that was never displayed doesn't count as ignored.
5. Positions with no shared listings to connect them are never compared.
6. A listing doesn't look more appealing just because it was shown higher.
7. Only the site can post, and only engineers and analysts can read.

## Other rules that a user would notice
- Ids, devices and rankers are compared byte for byte, so `Mobile` and `mobile` are two devices.
- Queries that differ only in case or spacing are one query, which is kept in lower case. Any
  Unicode space counts as a space, and the Turkish İ and ı count as i.
- All of the site's tokens share one set of search ids.
- A result's position is its place in `results`, even if some above it weren't displayed.
- Advantages are fitted for each device, from all of its rankers together. A `ranker` filter narrows
  the clicks and showings that are adjusted, and not the advantages.
- A search that displayed nothing is left out of a ranker's rates. It's still a dead end for its
  query, and both reports count it under `nothing_displayed`.
- Once a search id has clicks on 2,000 listings, a click on another that it hasn't shown gets 409.
  The same goes for bookings.
- If two groups of positions have the same number of clicks, the higher one gives the baseline.
- Estimates and rates are rounded to six significant digits.
- A page has 100 rows unless `limit` says otherwise, and 1,000 at most.
