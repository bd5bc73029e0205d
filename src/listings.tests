import server/store
import ./tallies { Tallies }

// These begin with one another, and some have the bytes that might be used to end a part of a key.
const names: List<Label> = ["a", "a\0", "a\0b", "ab", "A"]
const places: List<Position> = [1, 2, 10, 256, 500]

type Choice = Int where 0 <= it < 5
data Entry { device: Choice, listing: Choice, position: Choice, ranker: Choice }

// The claims on `histories` don't cover this, since a proof doesn't know the order of a walk.
test "a listing has one history, with each position once, from the top down" (
  entries: [Entry; 40],
) {
  var table: Tallies = store.Table()
  for it in entries {
    key = (names[it.device], names[it.listing], places[it.position], names[it.ranker])
    table.put(key, Counts { shown: 1 })
  }

  for number, device in names {
    own = entries.filter(it => it.device == number)
    found = histories(:running(copy table), device)
    expect found.map(it => "{it.listing}")
      == Set.of(own.map(it => "{names[it.listing]}")).keys().sorted()
    for history in found {
      shown_at =
        own.filter(it => names[it.listing] == history.listing).map(it => places[it.position])
      expect history.cells.map(it => it.position) == Set.of(shown_at).keys().sorted()
    }
  }
}
