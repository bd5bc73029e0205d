# Notes

## Rules that must always hold
1. A click or a booking counts only for a listing that was shown in that search, and at most once,
   however often it's sent.
2. Nothing that the site was told is saved gets lost, and the order in which the accepted posts
   arrive doesn't change the reports.
3. A result that was never displayed doesn't count as ignored.
4. Positions with no shared listings to connect them are never compared.
5. A listing doesn't look more appealing just because it was shown higher.
6. Only the site can post, and only engineers and analysts can read.
7. A report on a range is just what it would be if only that range's searches, with their clicks and
   bookings, had been posted.
8. A search counts on one day at most, with all of its clicks and bookings, whatever order the
   accepted posts came in. So a ranker's daily counts add up to its counts in `/quality` for the
   same range.
9. Choosing a baseline never changes a row's `shown`, `clicks` or `bookings`.
10. A ranker's score at positions that it never displayed follows its own clicks elsewhere, so other
    rankers' clicks never lift one that got none above 0.

## Other rules that a user would notice
Neither SPEC.md nor README.md gives these.

### Posts
- Ids, devices and rankers are compared byte for byte, so `Mobile` and `mobile` are two devices.
- All of the site's tokens share one set of search ids.
- Queries that differ only in case or spacing are one query, which is kept case-folded. That can
  misspell it, so Gießen is shown as giessen and Ρόδος as ρόδοσ, and Maße and Masse are one query.
  Any Unicode space counts as a space, and the Turkish İ and ı count as i. A saved query is never
  respelled, so one that an older version saved with İ, ı or a non-ASCII space has its own row in
  `/dead-ends`.
- A search that has the same listing twice is refused.
- A result's position is its place in `results`, even if some above it weren't displayed.
- A `time` follows RFC 3339's own grammar, so a space for the T, or an offset such as +0100, gets
  400. A leap second belongs to the day that it ends.
- Once a search id has clicks on 2,000 listings, a click on another gets 409 until a post displays
  that listing. So the order of arrival can decide which clicks are refused. Bookings have a quota of
  their own, which works the same way.
- Data is kept for good, including a click whose search never arrives.

### Figures
- A booking isn't a click, and counts whether or not its click arrives.
- There's no cutoff for clicks or bookings. A search is a dead end until the first of either counts.
- A search that displayed nothing is left out of a ranker's rates. It's a dead end for its query,
  and both reports count it under `nothing_displayed`.
- Advantages are fitted for each device, from all of its rankers together. A `ranker` filter narrows
  the clicks and showings that are adjusted, and not the advantages.
- `/appeal` adjusts just the showings in the baseline's group, so `adjusted_shown`, the order, and
  which rows `min_shown` keeps all depend on that group. With `baseline=P` it's P's, even if another
  has more clicks, and if P is in no group, even P's own advantage is null. With no `baseline`, the
  higher group wins a tie for the most clicks, in every report.
- A ranker's scores treat a result that it didn't return as they do one that wasn't displayed.
  `search_click_rate` isn't adjusted for how much was displayed.
- Estimates and rates are rounded to six significant digits.

### Parameters and pages
- A range's ends may be dates outside 2000 to 2099.
- A parameter that a report doesn't take gets 400 even if it's empty. Looking up a search isn't a
  report, and ignores such a parameter.
- A page has 100 rows unless `limit` says otherwise, and 1,000 at most.
- Each page of a report shows the data as it is then, so a row that moves between two reads may be
  on both pages, or on neither.
- A `next` doesn't carry its range, so send the range again with it. One from a report with a range
  gives the first page if it's sent with no range, and so does the reverse. One that has been cut
  short or added to gets 400.
