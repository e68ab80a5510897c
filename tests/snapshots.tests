// Taking, reading and releasing snapshots.

import mvmap { VersionedMap, natural_order }
import ./helpers { new_map }

test "a snapshot sees what was there when it was taken" {
  var map = new_map()
  empty = map.snapshot()
  map.apply([:put("ant", 1), :put("bee", 2)])
  first = map.snapshot()
  map.apply([:put("ant", 3), :delete("bee"), :put("cat", 4)])
  second = map.snapshot()
  map.apply([:put("bee", 5)])

  keys: List<Text> = ["ant", "bee", "cat"]
  expect keys.map(key => map.get_at(empty, key)) == [none, none, none]
  expect keys.map(key => map.get_at(first, key)) == [1, 2, none]
  expect keys.map(key => map.get_at(second, key)) == [3, none, 4]
  expect keys.map(key => map.get(key)) == [3, 5, 4]
  expect first.version == 1 and map.size == 3
}

test "a released snapshot is refused, though another one pins the same version" {
  var map = new_map()
  map.apply([:put("ant", 1)])
  mine = map.snapshot()
  yours = map.snapshot()
  map.release(mine)
  later = map.snapshot()

  expect map.get_at(mine, "ant") fails :released
  expect map.release(mine) fails :released
  expect map.get_at(yours, "ant") == 1 and map.get_at(later, "ant") == 1
  expect map.snapshot_count() == 2
}

test "a map refuses the snapshot of a map with another seed" {
  var map = new_map(), other = VersionedMap<Text, Int>.new(natural_order, seed: 2)
  own = map.snapshot()
  foreign = other.snapshot()
  expect map.get_at(foreign, "ant") fails :other_map
  expect map.release(foreign) fails :other_map
  expect map.get_at(own, "ant") is none
}
