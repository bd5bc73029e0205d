import json
import server/scenarios
import ./scenes { post_traffic, reader, with_server }

fn advantage_at(position: Int, baseline: Str = "") -> F64 {
  report = json.parse(reader().get("/positions?device=mobile&baseline={baseline}").body)
  report.at("positions").item(position - 1).at("advantage").float()
}

// Counts the digits of a JSON number, from the first that isn't 0 to the last.
fn significant_digits(written: Str) -> Int {
  written.lower_ascii().cut('e').0.replace(".", "").trim_chars("0").size
}

test "very large and very small figures have six digits" with scenarios {
  with_server(() => {
    // Each position has half the advantage of the one above.
    unseen = List.filled_by<(Text, Int?)>(59, at => ("unseen-{at}", none))
    for position in 1..=59 {
      post_traffic("v1", 2, unseen[..position - 1] + [("h{position}", 2)])
      post_traffic("v1", 2, unseen[..position] + [("h{position}", 1)])
    }

    expect advantage_at(59) == 3.46945e-18 and advantage_at(60) == 1.73472e-18
    expect advantage_at(5, baseline: "40") == 34359700000.0
    expect advantage_at(13, baseline: "60") == 140737000000000.0

    for baseline in ["", "40", "60"] {
      report = json.parse(reader().get("/appeal?device=mobile&baseline={baseline}").body)
      appeals = report.at("listings").items().map(row => row.at("appeal").json())
      expect appeals.size == 59 and appeals.all(it => significant_digits(it) <= 6)
    }
  })
}

// The fit keeps ratios within e to the 600th, which is about 1e261.
type Exponent = Int where -290 <= it <= 280

test "a figure of any size is written as its nearest six digits" (digits: u32, exponent: Exponent) {
  exact = F64.from_decimal(digits, exponent)
  for figure in [rounded(exact), ratio(exact * 3.0, 3.0) else panic("3 isn't 0")] {
    expect significant_digits(json.encode(figure)) <= 6

    // That's half of the sixth digit, and a little for floating point.
    expect (figure - exact).abs() <= F64.from_decimal(50_001, exponent + "{digits}".size - 11)
  }
}
