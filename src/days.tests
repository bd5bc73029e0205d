fn day(timestamp: Str) -> Text? { of_timestamp(timestamp)?.text() }

test "a timestamp's day is its date in UTC" {
  expect day("2027-01-04T12:00:00Z") == "2027-01-04"
  expect day("2027-01-04t23:59:59.9999999999z") == "2027-01-04"
  expect day("2027-01-04T23:30:00-02:00") == "2027-01-05"
  expect day("2028-03-01T05:29:59+05:30") == "2028-02-29"
  expect day("2016-12-31T23:59:60Z") == "2016-12-31"
  expect day("2017-01-01T00:59:60.5+01:00") == "2016-12-31"
}

test "it's the date in UTC that has to be in the years 2000 to 2099" {
  expect day("1999-12-31T23:00:00-01:00") == "2000-01-01"
  expect day("2100-01-01T00:59:59+01:00") == "2099-12-31"
  expect day("2000-01-01T00:30:00+01:00") is none
  expect day("2099-12-31T23:00:00-01:00") is none
  expect day("0000-01-01T00:00:00Z") is none
}

test "nothing but RFC 3339 is read" {
  text = each(
    "",
    "2027-01-05",
    "2027-01-05T10:00:00",
    "2027-01-05T10:00Z",
    "2027-01-05 10:00:00Z",
    "2027-01-05T10:00:00+01",
    "2027-01-05T10:00:00+0100",
    "2027-01-05T10:00:00+24:00",
    "2027-02-30T10:00:00Z",
    "2027-01-05T24:00:00Z",
    "2027-01-05T10:00:60Z",
    "2027-01-05T10:00:00Z ",
  )

  expect day(text) is none
}
