// Which old values the map keeps, and when it frees them.

import mvmap { Change, Snapshot }
import ./helpers { new_map }

test "a write keeps the old value only if a snapshot sees it" {
  var map = new_map()
  map.apply([:put("ant", 0)])
  _ = map.snapshot()
  for n in 1..=100 { map.apply([:put("ant", n), :put("bee", n), :delete("bee")]) }
  expect map.stored_count() == 2
}

test "pruning frees the values between two pinned versions" {
  var map = new_map(), snapshots = List<Snapshot>()
  for n in 0..3 {
    map.apply([:put("ant", n)])
    snapshots.push(map.snapshot())
  }

  map.apply([:delete("ant")])
  map.release(snapshots[1])
  map.prune()
  expect map.stored_count() == 2 and map.get("ant") is none
  expect map.get_at(snapshots[0], "ant") == 0 and map.get_at(snapshots[2], "ant") == 2
}

test "an old value stays until the last snapshot that sees it is released" {
  var map = new_map()
  map.apply([:put("ant", 1)])
  snapshots = [map.snapshot(), map.snapshot()]
  map.apply([:put("ant", 2)])

  first = each(0, 1)
  map.release(snapshots[first])
  map.prune()
  expect map.get_at(snapshots[1 - first], "ant") == 1

  map.release(snapshots[1 - first])
  map.prune()
  expect map.stored_count() == 1
}

test "pruning stops at its limit, and has nothing to do for a snapshot that's still pinned" {
  var map = new_map()
  map.apply(List.filled_by(10, n => :put("{n}", n)))
  snapshot = map.snapshot()
  map.apply(List.filled_by(10, n => :delete("{n}")))
  expect map.prune(0) == 0

  map.release(snapshot)
  expect map.prune(3) == 7 and map.stored_count() == 7
  expect map.prune() == 0 and map.stored_count() == 0
}

test "a batch prunes two waiting values for each of its changes, and no more" {
  var map = new_map()
  map.apply(List.filled_by(10, n => :put("{n}", n)))
  snapshot = map.snapshot()
  map.apply(List.filled_by(10, n => :delete("{n}")))
  map.release(snapshot)

  change_count = each(0..=6)
  change: Change<Text, Int> = each(:put("ant", 1), :delete("ant"))
  map.apply(List.filled(change_count, change))
  expect map.prune(0) == max(10 - 2 * change_count, 0)
}

test "memory stays bounded for a caller who never prunes" {
  var map = new_map()
  for tick in 0..100 {
    snapshot = map.snapshot()
    map.apply(List.filled_by(10, n => :put("{n}", tick)))
    map.release(snapshot)
    expect map.stored_count() <= 20
  }
}

// Here most of the pruning is spent on handing values to older snapshots, and frees nothing.
test "memory stays bounded when nested snapshots are released from the inside out" {
  var map = new_map()
  for round in 0..50 {
    var snapshots = List.filled_by(8, _ => map.snapshot())
    while snapshots.pop() is some(snapshot) {
      map.apply(List.filled_by(5, n => :put("{snapshots.size}.{n}", round)))
      map.release(snapshot)
    }

    expect map.stored_count() <= 3 * map.size
  }
}
