// Keeps track of a map's snapshots: which versions are pinned, which snapshots may be read, and
// which old revisions each one holds back from pruning.
//
// An old revision is held by the newest snapshot that sees it, and moves to the backlog when that's
// released. So pruning never has to look through revisions whose holder is still there.

import sorted { SortedMap }
import ./nodes { NodeId }

// A new map is at version 0, and each batch or edit adds one.
pub type Version = Int where it >= 0

// Pins one version of a map until it's released. A copy of a snapshot is the same snapshot, so
// releasing either releases both.
pub type Snapshot { pub readonly version: Version, serial: Int, map_seed: i128 }

Snapshot is Equal

// Why a snapshot can't be used.
pub type Refusal = released | other_map

Refusal is Shown {
  fn text(self) -> Text {
    match self {
      :released => "the snapshot has been released"
      :other_map => "the snapshot belongs to another map"
    }
  }
}

// The versions from `first` up to, but not including, `end`.
pub data Lifetime { first: Version, end: Version }

pub fn Lifetime.has(self, version: Version) -> Bool { @first <= version < @end }

// A snapshot's version and serial number.
type Pin = (Version, Int)

fn Snapshot.pin(self) -> Pin { (@version, @serial) }

pub type Pins {
  map_seed: i128,
  // The snapshots that haven't been released, each with the revisions that it holds.
  live: SortedMap<Pin, List<NodeId>> = SortedMap.new(),
  // The old revisions whose holder has been released. An older snapshot may still see them. They're
  // taken in turn, or those that keep coming back could hold up the rest for good.
  backlog: Deque<NodeId> = Deque(),
  // No serial number is used twice, so a released snapshot can't be mistaken for a later one.
  next_serial: Int = 0,
  // The last holder of each revision that's held or in the backlog.
  holders: ProofOnly<SpecMap<NodeId, Pin>> = proof_only(SpecMap<NodeId, Pin>()),
}
  claim @live.is_valid()
  claim every pin: Pin {
    if @live.has(pin) { 0 <= pin.1 < @next_serial }
  }
  claim @next_serial >= 0
  claim every id: NodeId {
    if @holders.get(id) is some(pin) { pin.1 < @next_serial }
  }
  // Such a revision is listed just once: by its holder while that's live, and then in the backlog.
  claim every id: NodeId {
    every pin: Pin {
      if @live.get(pin) is some(held) {
        held.count_of(id) == if @holders.get(id) == pin { 1 } else { 0 }
      }
    }
  }
  claim every id: NodeId {
    @backlog.items().count_of(id) == if @is_waiting(id) { 1 } else { 0 }
  }

// The snapshot that last held a revision, if that's still held or in the backlog.
pub spec fn Pins.holder(self, id: NodeId) -> Snapshot? {
  opaque
  pin = try @holders.get(id)
  Snapshot { version: pin.0, serial: pin.1, map_seed: @map_seed }
}

spec fn Pins.is_waiting(self, id: NodeId) -> Bool {
  @holders.get(id) is some(pin) and not @live.has(pin)
}

// Whether every revision, other than the exception, has the holder that it had.
pub spec fn Pins.keeps_holders(self, before: Pins, exception: NodeId?) -> Bool {
  every id: NodeId { exception == id or @holder(id) == before.holder(id) }
}

pub spec fn Pins.is_live(self, snapshot: Snapshot) -> Bool {
  snapshot.map_seed == @map_seed and @live.has((snapshot.version, snapshot.serial))
}

// Whether a snapshot's serial number has been used up, and it isn't live.
pub spec fn Pins.is_released(self, snapshot: Snapshot) -> Bool {
  snapshot.map_seed == @map_seed and snapshot.serial < @next_serial and not @is_live(snapshot)
}

// Whether every snapshot, other than the exception, is just as live or released as it was.
pub spec fn Pins.keeps_snapshots(self, before: Pins, exception: Snapshot?) -> Bool {
  every snapshot: Snapshot {
    if exception != snapshot {
      @is_live(snapshot) == before.is_live(snapshot)
        and (@is_released(snapshot) or not before.is_released(snapshot))
    }
  }
}

pub fn Pins.new(map_seed: i128) -> Pins {
  claim every snapshot: Snapshot { not result.is_live(snapshot) }
  claim every id: NodeId { result.holder(id) is none }

  Pins { map_seed }
}

pub fn Pins.count(self) -> Size { @live.size }

pub fn Pins.add(edit self, version: Version) -> Snapshot {
  claim result.version == version and @is_live(result)
  claim not (old self).is_live(result) and not (old self).is_released(result)
  claim @keeps_snapshots(old self, result) and @keeps_holders(old self, none)

  snapshot = Snapshot { version, serial: @next_serial, map_seed: @map_seed }
  @next_serial += 1
  _ = @live.put(snapshot.pin(), [])
  snapshot
}

// Fails unless the snapshot may be read.
pub fn Pins.check(self, snapshot: Snapshot) fails Refusal {
  claim succeeds == @is_live(snapshot)
  claim if @is_released(snapshot) { fails :released }

  if snapshot.map_seed != @map_seed { fail :other_map }
  if not @live.has(snapshot.pin()) { fail :released }
}

pub fn Pins.release(edit self, snapshot: Snapshot) fails Refusal {
  claim succeeds == (old self).is_live(snapshot)
  claim if succeeds { @is_released(snapshot) } else { identical(self, old self) }
  claim @keeps_snapshots(old self, snapshot) and @keeps_holders(old self, none)

  @check(snapshot)
  held = @live.remove(snapshot.pin()) else panic("the snapshot was just checked")
  for at, id in held {
    invariant @backlog.items() == (old @backlog).items() + held[..at]

    @backlog.push_back(id)
  }
}

// Whether a snapshot pins any version in a lifetime.
pub fn Pins.is_pinned(self, lifetime: Lifetime) -> Bool {
  claim result == any snapshot: Snapshot { @is_live(snapshot) and lifetime.has(snapshot.version) }

  newest = @newest_within(lifetime)
  prove if newest is some(pin) {
    @is_live(Snapshot { version: pin.0, serial: pin.1, map_seed: @map_seed })
  }

  newest is not none
}

// Gives an old revision to the newest snapshot that sees it. Returns false if there's none.
internal fn Pins.hold(edit self, id: NodeId, lifetime: Lifetime) -> Bool {
  proved require @holder(id) is none
  claim every snapshot: Snapshot {
    if @is_live(snapshot) and lifetime.first <= snapshot.version < lifetime.end { result }
  }

  claim if result {
    any pin: Pin { @live.has(pin) and lifetime.first <= pin.0 < lifetime.end }
  }

  claim result == (@holder(id) is not none)
  claim if @holder(id) is some(snapshot) { @is_live(snapshot) }
  claim if @holder(id) is some(snapshot) { lifetime.first <= snapshot.version < lifetime.end }
  claim @keeps_snapshots(old self, none) and @keeps_holders(old self, id)

  holder = @newest_within(lifetime) else return false
  edit held = @live.get(holder) else panic("the pin was just found")
  prove held.count_of(id) == 0
  held.push(id)
  @holders = proof_only(@holders.with_entry(id, holder))
  true
}

pub fn Pins.backlog_size(self) -> Size {
  claim if result == 0 {
    every id: NodeId {
      if @holder(id) is some(snapshot) { @is_live(snapshot) }
    }
  }

  @backlog.size
}

// Takes a revision from the backlog. The caller has to either find it a new holder or remove it.
pub fn Pins.next_in_backlog(edit self) -> NodeId? {
  claim if result is some(id) { (old self).holder(id) is not none and @holder(id) is none }
  claim @keeps_snapshots(old self, none) and @keeps_holders(old self, result)

  id = try @backlog.pop_front()
  @holders = proof_only(@holders.without(id))
  id
}

// Returns the newest pin on any version in a lifetime.
fn Pins.newest_within(self, lifetime: Lifetime) -> Pin? {
  claim if result is some(pin) { @live.has(pin) and lifetime.first <= pin.0 < lifetime.end }
  claim every pin: Pin {
    if @live.has(pin) and lifetime.first <= pin.0 < lifetime.end { result is not none }
  }

  newest = try @live.iter().less_than((lifetime.end, Int.min_value())).descending().first()
  if newest.key.0 >= lifetime.first { newest.key } else { none }
}
