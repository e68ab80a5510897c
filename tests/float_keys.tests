// Floats are the only keys that natural_order doesn't put in a total order, since a NaN is neither
// less than, equal to nor greater than anything.

import mvmap { VersionedMap, natural_order }

const nan = 0.0 / 0.0

test "putting a NaN hides no key from a snapshot or from the present" {
  var map = VersionedMap<F64, Int>.new(natural_order, seed: each(0..4))
  map.apply(List.filled_by(10, n => :put(F64(n), n)))
  snapshot = map.snapshot()
  _ = map.apply([:put(nan, 99)]) catch _ {}
  for n in 0..10 {
    expect map.get_at(snapshot, F64(n)) == n and map.get(F64(n)) == n
  }
}
