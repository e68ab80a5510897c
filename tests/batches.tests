// Writing batches, and the keys and values that they can have.

import mvmap { VersionedMap }
import ./helpers { Ticket, by_number, ignoring_case, new_map, scanned }

test "each batch makes one version, even if it changes nothing" {
  var map = new_map()
  expect map.version == 0
  expect map.apply([:put("ant", 1), :put("bee", 2)]) == 1
  expect map.apply([]) == 2
  expect map.apply([:delete("cat")]) == 3
  expect map.version == 3 and map.size == 2
}

test "the last change to a key in a batch wins" {
  var map = new_map()
  map.apply([:put("ant", 1), :put("ant", 2), :put("bee", 3), :delete("bee")])
  expect map.get("ant") == 2 and map.get("bee") is none and map.size == 1
  map.apply([:delete("ant"), :put("ant", 4)])
  expect map.get("ant") == 4 and map.size == 1
}

test "the comparison decides which keys are the same" {
  var map = VersionedMap<Text, Int>.new(ignoring_case, seed: 1)
  map.apply([:put("Ant", 1), :put("ANT", 2)])
  expect map.get("ant") == 2 and map.size == 1
  snapshot = map.snapshot()
  expect scanned(map.scan(snapshot), map) == "ANT=2"
}

test "keys and values needn't be copyable or comparable" {
  var map = VersionedMap<Ticket, Ticket>.new(by_number, seed: 1)
  map.apply([:put(Ticket { number: 1 }, Ticket { number: 10 })])
  expect map.get(Ticket { number: 1 })?.number == 10

  snapshot = map.snapshot()
  var cursor = map.scan(snapshot, :inclusive(Ticket { number: 1 }))
  expect cursor.next(map)?.value.number == 10
}
