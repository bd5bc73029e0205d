# Notes

## Open questions
- A `next` from a `/dead-ends` report with a range gives the first page if it's sent with no range,
  and so does the reverse. It's in the form of a `next`, so it isn't refused. Should it get 400?

## Rules that must always hold
1. A click or a booking counts only for a listing that was shown in that search.
2. It counts at most once, however often it's sent.
3. Nothing that I was told is saved gets lost, and the order in which the accepted posts arrive
   doesn't change the reports.
4. A result that was never displayed doesn't count as ignored.
5. Positions with no shared listings to connect them are never compared.
6. A listing doesn't look more appealing just because it was shown higher.
7. Only the site can post, and only engineers and analysts can read.
8. A report on a range is just what it would be if only that range's searches, with their clicks and
   bookings, had been posted.
9. A search counts on one day at most, with all of its clicks and bookings, whatever order the
   accepted posts came in. So a ranker's daily counts add up to its counts in `/quality` for the
   same range.
10. Choosing a baseline never changes a row's `shown`, `clicks` or `bookings`.
11. A ranker's score at positions that it never displayed follows its own clicks elsewhere, so other
    rankers' clicks never lift one that got none above 0.

## Other rules that a user would notice
- Ids, devices and rankers are compared byte for byte, so `Mobile` and `mobile` are two devices.
- Queries that differ only in case or spacing are one query, which is kept case-folded, so Gießen is
  shown as giessen. Any Unicode space counts as a space, and the Turkish İ and ı count as i.
- All of the site's tokens share one set of search ids.
- A result's position is its place in `results`, even if some above it weren't displayed.
- Advantages are fitted for each device, from all of its rankers together. A `ranker` filter narrows
  the clicks and showings that are adjusted, and not the advantages.
- A search that displayed nothing is left out of a ranker's rates. It's still a dead end for its
  query, and both reports count it under `nothing_displayed`.
- Once a search id has clicks on 2,000 listings, a click on another that it hasn't shown gets 409.
  The same goes for bookings.
- If two groups of positions have the same number of clicks, the higher one gives the baseline,
  unless the reader chooses one.
- With `baseline=P`, `/appeal` adjusts just the showings in P's group, even if another has more
  clicks. So `adjusted_shown`, the order, and which rows `min_shown` keeps can depend on P's group.
- A `baseline` that can't be compared with any other position, or was never displayed, is accepted.
  Every advantage and appeal is then null, even at that position itself.
- Estimates and rates are rounded to six significant digits.
- A page has 100 rows unless `limit` says otherwise, and 1,000 at most.
- The order of arrival can decide which post gets 409. Of two searches that contradict each other,
  the first is kept. At the quota, a click is refused before the post that displays its listing, and
  counts after it.
- A ranker's scores treat a result that it didn't return as they do one that wasn't displayed.
  `search_click_rate` isn't adjusted for how much was displayed.
- A booking isn't a click, and counts whether or not its click arrives. But a search that led to a
  booking is never a dead end.
- There's no cutoff for clicks. A search is a dead end until its first click or booking counts.
- A search that has the same listing twice is refused.
- A saved query is never respelled. One that was saved with İ, ı or a non-ASCII space kept apart has
  its own row in `/dead-ends`.
- Each page of a report shows the data as it is then, so a row that moves between two reads may be
  on both pages, or on neither.
- Data is kept for good, including a click whose search never arrives.
- A `time` follows RFC 3339's own grammar, so a space for the T, or an offset such as +0100, gets
  400. A leap second belongs to the day that it ends.
- A range's ends may be dates outside 2000 to 2099.
- A parameter that a report doesn't take gets 400 even if it's empty.
- A `next` doesn't carry its range, so send the range again with it. One that has been cut
  short or added to gets 400.
