// Laws about any number of calls. This file is only here for its proofs, and users can't import it.

import ./mvmap { Change, Snapshot, VersionedMap }

pub type Numbers = VersionedMap<Int, Int>

// Every call that changes a map.
pub type Call = apply(List<Change<Int, Int>>) | snapshot | release(Snapshot) | prune(Size)

fn make_call(edit map: Numbers, call: Call) {
  match call {
    :apply(batch) => _ = map.apply(batch) catch _ { return }
    :snapshot => _ = map.snapshot()
    :release(snapshot) => map.release(snapshot) catch _ {}
    :prune(limit) => map.prune(limit)
  }
}

// A released snapshot never becomes readable again.
pub fn release_then_call(edit map: Numbers, snapshot: Snapshot, calls: [Call]) {
  claim if (old map).is_live(snapshot) { map.is_released(snapshot) and not map.is_live(snapshot) }

  map.release(snapshot) catch _ { return }
  for call in calls { make_call(edit map, call) }
}

// A snapshot sees the same keys and values, whatever is done to the map short of releasing it.
pub fn call_while_pinned(edit map: Numbers, snapshot: Snapshot, calls: [Call]) {
  proved require map.is_live(snapshot)
  claim map.is_live(snapshot) and map.keeps_version(old map, snapshot.version)

  for call in calls {
    if call is :release(other) and other == snapshot { continue }
    make_call(edit map, call)
  }
}
