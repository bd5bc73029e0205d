{
 "/positions?device=mobile": {
  "positions": [
   {
    "position": 1,
    "shown": 8,
    "clicks": 6,
    "bookings": 1,
    "shared_listings": 2,
    "compared_with": 1,
    "advantage": 1,
    "why_not": null
   },
   {
    "position": 2,
    "shown": 8,
    "clicks": 3,
    "bookings": 0,
    "shared_listings": 2,
    "compared_with": 1,
    "advantage": 0.5,
    "why_not": null
   }
  ]
 },
 "/appeal?device=mobile": {
  "baseline_position": 1,
  "total": 2,
  "listings": [
   {
    "listing": "spa",
    "shown": 8,
    "clicks": 6,
    "bookings": 1,
    "click_rate": 0.75,
    "adjusted_shown": 8,
    "appeal": 1,
    "booking_appeal": 0.166667
   },
   {
    "listing": "inn",
    "shown": 8,
    "clicks": 3,
    "bookings": 0,
    "click_rate": 0.375,
    "adjusted_shown": 8,
    "appeal": 0.5,
    "booking_appeal": 0
   }
  ]
 },
 "/quality": {
  "rankers": [
   {
    "device": "mobile",
    "ranker": "v1",
    "searches": 4,
    "nothing_displayed": 0,
    "clicks": 4,
    "bookings": 0,
    "search_click_rate": 0.5,
    "search_booking_rate": 0,
    "baseline_position": 1,
    "adjusted_clicks": 4,
    "adjusted_dcg": 1.13093,
    "adjusted_mean_position": 1.66667
   },
   {
    "device": "mobile",
    "ranker": "v2",
    "searches": 4,
    "nothing_displayed": 0,
    "clicks": 5,
    "bookings": 1,
    "search_click_rate": 1,
    "search_booking_rate": 0.25,
    "baseline_position": 1,
    "adjusted_clicks": 5,
    "adjusted_dcg": 1.31546,
    "adjusted_mean_position": 1.33333
   }
  ]
 },
 "/dead-ends": {
  "queries": [
   {
    "query": "rome",
    "searches": 8,
    "dead_ends": 2,
    "nothing_displayed": 0
   }
  ],
  "next": null
 }
}
