# Reviews
Bugs 1 to 4 below have been fixed. The owner has settled the questions: each stands as the program
answers it.

## 2027-01-08, at 4473de2
I ran the built server, and found three bugs, the last of them cosmetic.

### What I tried
These all behaved as README.md and NOTES.md say:
- 150 random sets of searches, with posts shuffled, doubled and sent on 32 connections. 4,800
  `/positions` and `/appeal` reports, at baselines 1 to 8 with and without a range, matched a count
  and a fit of my own. `/daily` added up to `/quality`.
- Odd baselines, dates, times, ids and queries, repeated parameters, paging `/dead-ends` through the
  longest queries, the quota, and 5,000 devices.
- Strangers and the wrong kind of token, 32 racing searches with one id, and a second server on the
  same data. Four kills while busy lost none of 6,862 accepted searches or their clicks.
- Data reached through a link, data replaced while in use (posts get 503), and each file of a large
  store cut in half (it either won't start, or answers as before). A small store differs: see below.

### Bugs
**1. The best ranker scores below a worse one, because its second result wasn't displayed.** Post
these searches on one device. Position 2's advantage comes out as 0.5.

| Ranker | Searches | `results` | `displayed` | Clicks |
|-|-|-|-|-|
| poor | 20 | x, y | all | 2 on x, 1 on y |
| poor | 20 | y, x | all | 2 on y, 1 on x |
| fair | 10 | c, d | all | 6 on c, 3 on d |
| good | 10 | a, b | just a | 8 on a |

- Right answer: `good` isn't scored below `fair`, which it beats at the one position that both
  displayed. If b is displayed too, and is as appealing as a (4 clicks), `good` leads by 1.30474 to
  0.978558. NOTES.md says "A ranker doesn't lose `adjusted_dcg` by returning fewer results", and
  README.md that it "doesn't lose by results that weren't displayed".
- What it did: `/quality` gave `good` an `adjusted_dcg` of 0.905155, and `fair` 0.915465. It gave the
  same when `good` returned just a.
- The figures do follow README.md's "Where it displayed nothing, it gets the device's rate". On this
  input, that sentence and the rule can't both hold.

**2. With long lists of results, ranges and `/daily` stop answering.** Post 100,000 searches on one
device, all dated 2027-01-04. Give each 500 results, drawn from 2,000 ids like `hotel-000123`, with
the first 10 displayed, and click position p with a chance of 0.2 / p.

- Right answer: the reports, in seconds. 500 results are allowed, and this is a third of README.md's
  searches, with under a seventh of its showings. With 25 results and 10 displayed, each report
  below took under 2 s.
- What it did: with `since=2027-01-04`, all five reports got 503 or 504 after 30 s. So did `/daily`
  with no range, and that day's `/positions` for another device that had just one search. A reader
  can't ask for less than a day.
- The time grows faster than the lists. For 20,000 such searches, `/daily` with that range took 0.3,
  0.8, 3.6 and 12 s at 25, 100, 250 and 500 results. Posting slows too: with everything displayed,
  clicks went in at 5,100 a second on searches of 25 results, and 230 on searches of 500.

**3. A very large or small figure isn't rounded to six digits.** For each p from 1 to 39, display a
listing of its own, and nothing else, twice at p with two clicks, and twice at p + 1 with one. Ask for
`/positions` with `baseline=40`. Real traffic is unlikely to give such ratios.

- Right answer: position 5 has an advantage of 34359700000, by NOTES.md's six significant digits.
- What it did: 34359699999.999996. A longer chain with no baseline gave 3.4694500000000004e-18 at 59.

### For the owner to decide
- **One search can decide which ranker wins.** Ranker `mix` shows x, y 100 times and y, x 100 times,
  with 20 clicks on the first and 10 on the second each way. Ranker `bad` displays just its first
  result 100 times, for one click, and trails in `adjusted_dcg` by 0.094 to 0.284. After one more
  search, whose second result is displayed and clicked, it leads by 0.853 to 0.284. Its row says
  101 searches, and not that the lead rests on one showing. Should there be a minimum, or a warning?
- **A baseline in no group blanks both reports,** as NOTES.md says. Even a displayed P has a null
  advantage, where the ticket says 1. `/appeal` answers 200 with `baseline_position` P, all appeals
  null, the listings in order of id, and no reason. Someone who takes its first rows as the best gets
  the first in the alphabet. Should it say why?
- **A small store whose journal is cut short starts without the lost posts.** I posted 200 searches,
  killed the server and cut its journal in half. It started with 92, and logged only that it had
  removed 147 bytes. That's the store's way of starting, so I don't count it as a bug, but README.md
  doesn't tell an operator to keep regular backups.

## 2027-01-08, at f64a60a
I ran the same code again, looking where the review above didn't, and found one more bug.

### What I tried
These all behaved as README.md and NOTES.md say:
- 120 random sets of searches, posted in shuffled pages, with gaps in what was displayed and times in
  several zones. 4,469 rows of `/quality` and `/daily` matched counts of my own, and scores that I
  worked out from the advantages in `/positions`.
- 143 `/daily` reports while 20,000 searches were being moved from day to day. Each counted every
  search and click once.
- Posts and lookups during up to eight long reports. All succeeded, and no post took over 0.35 s.
- 40 kills in the first 40 ms of starting on the undated version's data, and a limit on file size
  reached while posting (507, until it was lifted). No accepted post was lost.
- A report that runs out of memory (507, and posts go on), a search grown to 500 of the longest ids
  with both quotas full, and `min_percent` passing over 30,000 queries.
- Doubled and mistyped JSON fields, huge numbers as parameters, a reused `idempotency-key`, and odd
  token settings.

### Bug
**4. At README.md's own size, long ranges stop answering if the rankers get new versions.** Post what
slow/size.py does: 300,000 searches of 25 results, over 50,000 listings and 90 days. Change just the
ranker, so that each of the three gets a new version every week, which makes 39 in all:
`ranker=f"v{n % RANKERS}.{n * DAYS // SEARCHES // 7}"`. Ask for one report at a time, with
`since=2027-01-01`, while nothing is being posted.

- Right answer: the reports, in seconds. SPEC.md is about reading them by ranker version, so versions
  pile up in ordinary use. README.md measured three rankers, but names only the range as what makes
  such a report slower, and puts the cutoff at twice this many searches.
- What it did: four of the five reports got 504, "the request took too long".

  | Report | 3 versions | 39 versions |
  |-|-|-|
  | `/positions` | 9.4 s | 504 after 30 s |
  | `/appeal` | 8.9 s | 504 after 30 s |
  | `/quality` | 9.4 s | 504 after 30 s |
  | `/daily` | 16 s | 504 after 30 s |

- After a restart, `/positions` still got 504, though with no range it reported on the very same
  searches in 0.7 s. `/daily` took 5 s for 30 days, and 20 s for 60. A new version every day gave the
  same four 504s. Unlike bug 2, this needs no long lists.

### For the owner to decide
- **A pinned top result is left out of the rankers' scores, which can reverse them.** Ranker `good`
  always has `gem` first, and `bad` has `dud`. Under it, each shows x, y 100 times and y, x 100 times.
  Each way, `good` gets 80, 10 and 5 clicks down the page, and `bad` 0, 12 and 6. With 36 clicks to
  190, `bad` leads in `adjusted_dcg` by 0.136 to 0.113, and `/appeal` puts `gem` last, with a null
  appeal. That follows rule 5, but only `baseline_position` and `adjusted_clicks` hint at it. Should a
  score that leaves out most of a ranker's clicks say so?
- **Showings at a position with no clicks don't count against a listing.** Show x, y and y, x ten
  times each, with 4 and 2 clicks each way. Show w once at position 1, with a click, and 1,000 times
  at position 3, with none. It tops `/appeal` by 1 to 0.4, with a `click_rate` of 0.001 and an
  `adjusted_shown` of 1. README.md advises `min_shown`. Should its default be over 1?
- **Long lists bring even the reports with no range near the cutoff.** I posted 50,000 searches over
  100 cities, each with its city's 500 listings in a random order, all displayed, and position p
  clicked with a chance of 0.3 / p. `/positions` took 22 s, `/quality` 28 s, and `/appeal` for just
  one listing 24 s. Should README.md's Size give this limit?
- **Long reports can fail together while the site posts.** On README.md's data, with about 300 posts
  a second, two of four `/daily` reports on the whole range got 504. Eight at once then all got 503
  after 18 s, when the store ended their reads. One at a time, 14 of 14 answered. That's the library's
  way of holding off callers, but README.md says that four at once took 26 s.
- **Some queries are shown misspelled.** `Ρόδος` is kept as `ρόδοσ`, and `Gießen` as `giessen`, so
  `Maße` and `Masse` are one query. That's fair for matching, but NOTES.md says just "lower case".
