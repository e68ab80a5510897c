fn new_map() -> VersionedMap<Text, Int> { VersionedMap<Text, Int>.new(natural_order, seed: 1) }

test "each batch makes one version, even if it changes nothing" {
  var map = new_map()
  expect map.version == 0
  expect map.apply([:put("ant", 1), :put("bee", 2)]) == 1
  expect map.apply([]) == 2
  expect map.apply([:delete("cat")]) == 3
  expect map.version == 3 and map.size == 2
}

test "the last change to a key in a batch wins" {
  var map = new_map()
  map.apply([:put("ant", 1), :put("ant", 2), :put("bee", 3), :delete("bee")])
  expect map.get("ant") == 2 and map.get("bee") is none and map.size == 1
  map.apply([:delete("ant"), :put("ant", 4)])
  expect map.get("ant") == 4 and map.size == 1
}

fn ignoring_case(a: Text, b: Text) -> Int { natural_order(a.lower_ascii(), b.lower_ascii()) }

test "the comparison decides which keys are the same" {
  var map = VersionedMap<Text, Int>.new(ignoring_case, seed: 1)
  map.apply([:put("Ant", 1), :put("ANT", 2)])
  expect map.get("ant") == 2 and map.size == 1
}

unique type Ticket { number: Int }

fn by_number(a: Ticket, b: Ticket) -> Int { natural_order(a.number, b.number) }

test "keys and values needn't be copyable or comparable" {
  var map = VersionedMap<Ticket, Ticket>.new(by_number, seed: 1)
  map.apply([:put(Ticket { number: 1 }, Ticket { number: 10 })])
  expect map.get(Ticket { number: 1 })?.number == 10
}

test "a snapshot sees what was there when it was taken" {
  var map = new_map()
  empty = map.snapshot()
  map.apply([:put("ant", 1), :put("bee", 2)])
  first = map.snapshot()
  map.apply([:put("ant", 3), :delete("bee"), :put("cat", 4)])
  second = map.snapshot()
  map.apply([:put("bee", 5)])

  keys: List<Text> = ["ant", "bee", "cat"]
  expect keys.map(key => map.get_at(empty, key)) == [none, none, none]
  expect keys.map(key => map.get_at(first, key)) == [1, 2, none]
  expect keys.map(key => map.get_at(second, key)) == [3, none, 4]
  expect keys.map(key => map.get(key)) == [3, 5, 4]
  expect first.version == 1 and map.size == 3
}

test "a released snapshot is refused, though another one pins the same version" {
  var map = new_map()
  map.apply([:put("ant", 1)])
  mine = map.snapshot()
  yours = map.snapshot()
  map.release(mine)
  later = map.snapshot()

  expect map.get_at(mine, "ant") fails :released
  expect map.release(mine) fails :released
  expect map.get_at(yours, "ant") == 1 and map.get_at(later, "ant") == 1
  expect map.snapshot_count() == 2
}

test "a map refuses the snapshot of a map with another seed" {
  var map = new_map(), other = VersionedMap<Text, Int>.new(natural_order, seed: 2)
  own = map.snapshot()
  foreign = other.snapshot()
  expect map.get_at(foreign, "ant") fails :other_map
  expect map.release(foreign) fails :other_map
  expect map.get_at(own, "ant") is none
}

test "a write keeps the old value only if a snapshot sees it" {
  var map = new_map()
  map.apply([:put("ant", 0)])
  _ = map.snapshot()
  for n in 1..=100 { map.apply([:put("ant", n), :put("bee", n), :delete("bee")]) }
  expect map.stored_count() == 2
}
