// A listing doesn't look more appealing just because it was shown higher, nor a ranker worse
// because less was displayed. These travelers click and book exactly as often as a listing's appeal
// and its position's advantage say, so the reports have to give those back. Nothing here fits
// anything.
import json
import random
import server/scenarios
import ./scenes { book, click, reader, search_body, site, with_server }

// A page has three blocks in any order, and a listing only moves within its own.
const block_sizes = [1, 2, 3]

// A block's listings are numbered as its positions are. The other lists are by position or by
// listing, counting from 0, and are in thirds.
data Device {
  name: Text,
  blocks: List<List<Int>>,
  advantage: List<Int>,
  appeal: List<Int>,
  booking_appeal: List<Int>,
}

fn made_up_device(edit rng: random.Rng, name: Str) -> Device {
  var unused = List.filled_by(6, at => Int(at))
  rng.shuffle(edit unused)

  Device {
    name,
    blocks: block_sizes.map(size => unused.split_off(unused.size - size).sorted()),
    advantage: List.filled_by(6, _ => rng.between(1, 3)),
    appeal: List.filled_by(6, _ => rng.between(1, 3)),
    booking_appeal: List.filled_by(6, _ => rng.below(3)),
  }
}

// Posts nine searches for each round, with each block's listings rotated by `shift`.
fn Device.post(self, ranker: Str, shift: Size, rounds: Int) {
  var ranking = List.filled(6, 0)
  for block in @blocks {
    for member, at in block { ranking[at] = block[(member + shift) % block.size] }
  }

  for round in 0..rounds { @post_round(ranker, round, ranking, [0, 1, 2, 3, 4, 5]) }
}

// Posts nine searches of one ranking, which display just these positions.
fn Device.post_round(self, ranker: Str, round: Int, ranking: [Int], displayed: [Int]) {
  for n in 0..9 {
    id = "{@name}-{ranker}-{round}-{n}"
    body = search_body(id, ranking.map(it => "h{it}"), device: @name, ranker: ranker)
      .put("displayed", displayed.map(at => "h{ranking[at]}"))
    expect site().post("/searches", body.finish()).status() == 201
    for at in displayed {
      listing = ranking[at]
      if n < @advantage[at] * @appeal[listing] { _ = click(id, "h{listing}") }
      if n < @advantage[at] * @booking_appeal[listing] { _ = book(id, "h{listing}") }
    }
  }
}

fn is_ratio(found: json.Node, part: Int, whole: Int) -> Bool {
  (found.float() - F64(part) / F64(whole)).abs() < 1e-6
}

fn Device.expect_advantages(self) {
  report = json.parse(reader().get("/positions?device={@name}").body)
  for block in @blocks {
    for at in block {
      row = report.at("positions").item(at)
      if block.size == 1 {
        expect row.at("advantage").json() == "null"
      } else {
        expect row.at("compared_with").int() == block[0] + 1
        expect is_ratio(row.at("advantage"), @advantage[at], @advantage[block[0]])
      }
    }
  }
}

// `chosen` is the baseline that the filter asks for, counting from 0.
fn Device.expect_appeals(self, filter: Str, chosen: Int? = none) {
  report = json.parse(reader().get("/appeal?device={@name}{filter}").body)
  base = report.at("baseline_position").int() - 1
  block = @blocks.first_where(it => it.size > 1 and it.has(base)) else panic("it's in no block")
  expect base == (chosen else block[0])
  expect report.at("total").int() == 6

  for row in report.at("listings").items() {
    listing = row.at("listing").text().trim_prefix("h").to_int() else panic("it's not a listing")
    if block.has(listing) {
      expect is_ratio(row.at("appeal"), @appeal[listing] * @advantage[base], 9)
      expect is_ratio(row.at("booking_appeal"), @booking_appeal[listing] * @advantage[base], 9)
    } else {
      expect row.at("appeal").json() == "null" and row.at("booking_appeal").json() == "null"
    }
  }
}

test "a listing has its true appeal or none, wherever a ranker puts it" (seed: u64) with scenarios {
  set_time_limit(120s)
  var rng = random.new(seed)
  devices = ["mobile", "desktop"].map(name => made_up_device(edit rng, name))
  with_server(() => {
    for device in devices {
      device.post("v1", shift: 0, rounds: rng.between(1, 2))
      device.post("v2", shift: 1, rounds: 1)
    }

    for device in devices {
      device.expect_advantages()
      for filter in ["", "&ranker=v1", "&ranker=v2"] { device.expect_appeals(filter) }
      for at in device.blocks[1] + device.blocks[2] {
        device.expect_appeals("&ranker=v1&baseline={at + 1}", chosen: at)
      }
    }
  })
}

test "a ranker is scored by its order, however much of it was displayed" (seed: u64)
    with scenarios {
  set_time_limit(120s)
  var rng = random.new(seed)
  device = made_up_device(edit rng, "mobile")
  page = List.filled_by(4, at => Int(at))
  best = page.sorted_by(listing => -device.appeal[listing])
  with_server(() => {
    for ranker in ["best", "twin", "worst"] {
      ranking = if ranker == "worst" { best.reversed() } else { best }
      for round, depth in [page.size, rng.below(page.size)] {
        device.post_round(ranker, round, ranking, page[..depth])
      }
    }

    report = json.parse(reader().get("/quality").body)
    rows = report.at("rankers").items().list()
    gains = rows.map(row => row.at("adjusted_dcg").float())
    means = rows.map(row => row.at("adjusted_mean_position").float())
    expect gains[0] == gains[1] and gains[0] >= gains[2]
    expect means[0] == means[1] and means[0] <= means[2]
  })
}

// The crowd's two orders connect four positions. The other rankers all display the same few of
// them, and their listings get 0, 1, 2 or 3 times as many clicks at each.
test "a ranker's score follows its own clicks, wherever it displayed nothing" (seed: u64)
    with scenarios {
  set_time_limit(120s)
  var rng = random.new(seed), page = List.filled_by(4, at => Int(at))
  device = made_up_device(edit rng, "mobile")
  with_server(() => {
    device.post_round("crowd", 0, page, page)
    device.post_round("crowd", 1, page[1..] + [0], page)

    rng.shuffle(edit page)
    displayed = page[..rng.between(1, 3)]
    for times in 0..=3 {
      // Each has its own copy of the listings, which stay where they are.
      alike = Device {
        ..device,
        appeal: List.filled(22, Int(times)),
        booking_appeal: List.filled(22, 0),
      }

      alike.post_round("times-{times}", 0, List.filled_by(4, at => 6 + times * 4 + at), displayed)
    }

    report = json.parse(reader().get("/quality").body)
    rows = report.at("rankers").items().list()[1..]
    gains = rows.map(row => row.at("adjusted_dcg").float())
    mean = rows[1].at("adjusted_mean_position").float()
    expect gains[0] == 0.0 and rows[0].at("adjusted_mean_position").json() == "null"
    for times in 2..=3 {
      expect (gains[times] / gains[1] / F64(times) - 1.0).abs() < 2e-5
      expect (rows[times].at("adjusted_mean_position").float() - mean).abs() < 2e-5
    }
  })
}
