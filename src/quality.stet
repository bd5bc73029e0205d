// The report on how well each ranker version orders its results, on each device.
import json { Json }
import time { Date }
import server/http { Request }
import server/verbs { Verbs }
import ./callers { Reader }
import ./reports
import ./scoring { Scores }
import ./searches { Label }
import ./totals { Devices, Totals }

pub fn add_routes(edit router: http.Router<Text>) { router.read("GET /quality", show) }

data Wanted is http.Query { device: Label?, since: Date?, until: Date?, ranker: Label? }

data Report is Json { rankers: List<Scores> }

fn show(_: Reader, request: Request, wanted: Wanted) -> Report {
  devices: Devices = if wanted.device is some(device) { :only(device) } else { :all }
  reports.answer<Wanted, Report>(request, wanted.since, wanted.until, (state, range) => {
    report(totals.in_range(state, range, devices), wanted)
  })
}

fn report(counted: Totals, wanted: Wanted) -> Report {
  // A row adjusts just its own clicks, at positions that its device's listings connect to the
  // baseline.
  claim every it in result.rankers { it.is_made_from(counted.tallies) }

  chosen = counted.by_ranker.all().keys().filter(((device, ranker)) => {
    (wanted.device else device) == device and (wanted.ranker else ranker) == ranker
  })

  var rankers = List<Scores>()
  for device, keys in chosen.group_by(((its_device, _)) => its_device) {
    rankers.append(scoring.of_rankers(counted, device, keys.map(((_, ranker)) => ranker)))
  }

  Report { rankers }
}
