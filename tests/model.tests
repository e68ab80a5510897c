// Compares the package with the plain version that SPEC.md describes, in which a snapshot is a copy
// of the whole map and a cursor is a list of the entries that it has yet to yield. A listing of
// changes compares two such copies, key by key.

import mvmap { Bound, Change, ChangeCursor, Cursor, Snapshot, VersionedMap }
import random

type Contents = Map<Int, Int>

type Reader { snapshot: Snapshot, contents: Contents, is_released: Bool = false }
type Scan { cursor: Cursor<Int>, reader: Size, remaining: List<(Int, Int)> }

// A key, with its values before and after.
type Row = (Int, Int?, Int?)
type Listing { cursor: ChangeCursor<Int>, first: Size, second: Size, remaining: List<Row> }

// The real map and the plain one, side by side.
type Trial {
  map: VersionedMap<Int, Int>,
  present: Contents = Map(),
  version: Int = 0,
  // Every put and edit leaves a value of its own, so a stale one can't pass for the right one.
  value_count: Int = 0,
  readers: List<Reader> = [],
  scans: List<Scan> = [],
  listings: List<Listing> = [],
}

type Write = put(Int) | delete(Int)
type End = open | closed_at(Int) | open_at(Int)

// A u8 picks one of the readers, scans or listings so far, counting back from the newest.
type Step =
  | apply(List<Write>)
  | edit_value(Int)
  | snapshot
  | release(u8)
  | look_up(u8, Int)
  | scan(u8, End, End)
  | advance(u8)
  | list(u8, u8, End, End)
  | advance_listing(u8)
  | prune(u8)
  | prune_all

// The map is in descending order, so that code which ignored the comparison would be caught.
fn descending(a: Int, b: Int) -> Int { mvmap.natural_order(b, a) }

fn Trial.new(seed: Int) -> Trial { Trial { map: VersionedMap<Int, Int>.new(descending, seed) } }

fn picked(count: Size, pick: u8) -> Size? {
  if count == 0 { none } else { count - 1 - Int(pick) % count }
}

fn Trial.run(edit self, step: Step) {
  match step {
    :apply(writes) => @apply(writes)
    :edit_value(key) => @edit_value(key)
    :snapshot => @readers.push(Reader { snapshot: @map.snapshot(), contents: @present })
    :release(pick) => if picked(@readers.size, pick) is some(at) { @release(at) }
    :look_up(pick, key) => if picked(@readers.size, pick) is some(at) { @look_up(at, key) }
    :scan(pick, low, high) => if picked(@readers.size, pick) is some(at) { @scan(at, low, high) }
    :advance(pick) => if picked(@scans.size, pick) is some(at) { _ = @advance(at) }
    :list(first, second, low, high) => {
      if picked(@readers.size, first) is some(at) and picked(@readers.size, second) is some(other) {
        @list(at, other, low, high)
      }
    }
    :advance_listing(pick) => if picked(@listings.size, pick) is some(at) {
      _ = @advance_listing(at)
    }
    :prune(limit) => @prune(limit)
    :prune_all => @prune_all()
  }

  expect @map.size == @present.size and @map.version == @version
  expect @map.snapshot_count() == @readers.count(reader => not reader.is_released)
}

fn Trial.apply(edit self, writes: [Write]) {
  var batch = List<Change<Int, Int>>()
  for write in writes {
    match write {
      :put(key) => {
        @value_count += 1
        @present[key] = @value_count
        batch.push(:put(key, @value_count))
      }
      :delete(key) => {
        _ = @present.swap_remove(key)
        batch.push(:delete(key))
      }
    }
  }

  @version += 1
  expect @map.apply(batch) == @version
}

fn Trial.edit_value(edit self, key: Int) {
  @value_count += 1
  var handed = List<Int>()
  version = @map.edit_value(key, value => {
    handed.push(value)
    value = @value_count
  })

  if @present.get(key) is some(value) {
    @version += 1
    expect version == @version and handed == [value]
    @present[key] = @value_count
  } else {
    expect version is none and handed.is_empty()
  }
}

fn Trial.release(edit self, at: Size) {
  edit reader = @readers[at]
  if reader.is_released {
    expect @map.release(reader.snapshot) fails :released
  } else {
    @map.release(reader.snapshot)
    reader.is_released = true
  }
}

fn Trial.look_up(self, at: Size, key: Int) {
  reader = @readers[at]
  expect @map.get(key) == @present.get(key)
  if reader.is_released {
    expect @map.get_at(reader.snapshot, key) fails :released
  } else {
    expect @map.get_at(reader.snapshot, key) == reader.contents.get(key)
  }
}

fn bound(end: End) -> Bound<Int> {
  match end {
    :open => :unbounded
    :closed_at(key) => :inclusive(key)
    :open_at(key) => :exclusive(key)
  }
}

fn is_between(key: Int, first: End, last: End) -> Bool {
  if first is :closed_at(limit) and key > limit { return false }
  if first is :open_at(limit) and key >= limit { return false }
  if last is :closed_at(limit) and key < limit { return false }
  not (last is :open_at(limit) and key <= limit)
}

fn Trial.scan(edit self, at: Size, low: End, high: End) {
  reader = @readers[at]
  if reader.is_released {
    expect @map.scan(reader.snapshot, bound(low), bound(high)) fails :released
    return
  }

  // These are in ascending order, so the next one is at the end.
  remaining = reader.contents
    .map((key, value) => (key, value))
    .filter(entry => is_between(entry.0, low, high))
    .sorted()
  cursor = @map.scan(reader.snapshot, bound(low), bound(high))
  @scans.push(Scan { cursor, reader: at, remaining })
}

// Takes one step of a scan, and says whether it yielded an entry.
fn Trial.advance(edit self, at: Size) -> Bool {
  edit scan = @scans[at]
  if @readers[scan.reader].is_released {
    expect scan.cursor.next(@map) fails :released
    return false
  }

  expected = scan.remaining.pop()
  expect scan.cursor.next(@map).map(entry => (Int(entry.key), Int(entry.value))) == expected
  expected is not none
}

fn Trial.list(edit self, first: Size, second: Size, low: End, high: End) {
  before = @readers[first]
  after = @readers[second]
  if before.is_released or after.is_released {
    expect @map.changes(before.snapshot, after.snapshot, bound(low), bound(high)) fails :released
    return
  }

  // Two values are equal only if they're from the same put or edit.
  var keys = Set.of(before.contents.keys()), remaining = List<Row>()
  keys.extend(after.contents.keys())
  for key in keys.keys().sorted() {
    row: Row = (key, before.contents.get(key), after.contents.get(key))
    if row.1 != row.2 and is_between(key, low, high) { remaining.push(row) }
  }

  cursor = @map.changes(before.snapshot, after.snapshot, bound(low), bound(high))
  @listings.push(Listing { cursor, first, second, remaining })
}

fn row_of(found: mvmap.Difference<Int, Int>) -> Row { (found.key, found.before, found.after) }

// Takes one step of a listing, and says whether it yielded a row.
fn Trial.advance_listing(edit self, at: Size) -> Bool {
  edit listing = @listings[at]
  if @readers[listing.first].is_released or @readers[listing.second].is_released {
    expect listing.cursor.next(@map) fails :released
    return false
  }

  expected = listing.remaining.pop()
  expect listing.cursor.next(@map).map(row_of) == expected
  expected is not none
}

fn Trial.prune(edit self, limit: Size) {
  waiting = @map.prune(0)
  expect @map.prune(limit) == max(waiting - limit, 0)
}

// Checks that a full pruning leaves just the values that someone can see.
fn Trial.prune_all(edit self) {
  var visible = Set.of(@present.values())
  for reader in @readers {
    if not reader.is_released { visible.extend(reader.contents.values()) }
  }

  expect @map.prune() == 0
  expect @map.stored_count() == visible.size
}

// Reads all that can still be read.
fn Trial.read_everything(edit self) {
  @run(:snapshot)
  for at in 0..@readers.size {
    @scan(at, :open, :open)
    @list(at, (at + 1) % @readers.size, :open, :open)
    for key, _ in @readers[at].contents { @look_up(at, key) }
  }

  for at in 0..@scans.size {
    while @advance(at) {}
  }

  for at in 0..@listings.size {
    while @advance_listing(at) {}
  }

  @scans.clear()
  @listings.clear()
}

fn Trial.finish(edit self) {
  @read_everything()
  @prune_all()
  @read_everything()
  for at in 0..@readers.size { @release(at) }
  @prune_all()
}

test "it agrees with whole copies" (seed: Int, steps: List<Step>) {
  var trial = Trial.new(seed)
  for step in steps { trial.run(step) }
  trial.finish()
}

fn random_end(edit rng: random.Rng, key_count: Int) -> End {
  key = rng.below(key_count)
  match rng.below(3) {
    0 => :open
    1 => :closed_at(key)
    else => :open_at(key)
  }
}

fn random_write(edit rng: random.Rng, key_count: Int) -> Write {
  key = rng.below(key_count)
  if rng.chance(0.6) { :put(key) } else { :delete(key) }
}

fn random_step(edit rng: random.Rng, key_count: Int) -> Step {
  pick = u8(rng.below(8))
  match rng.below(28) {
    0..=3 => :apply(List.filled_by(rng.below(12), _ => random_write(edit rng, key_count)))
    4 => :snapshot
    5 => :release(pick)
    6..=7 => :look_up(pick, rng.below(key_count))
    8 => :scan(pick, random_end(edit rng, key_count), random_end(edit rng, key_count))
    9 => :prune(pick)
    10 => :prune_all
    11 => :list(
      pick,
      u8(rng.below(8)),
      random_end(edit rng, key_count),
      random_end(edit rng, key_count),
    )
    12..=16 => :advance_listing(pick)
    17..=20 => :edit_value(rng.below(key_count))
    else => :advance(pick)
  }
}

// Generated lists of steps are too short to build tall nodes or keep many cursors going, and their
// keys overlap too seldom.
test "it agrees with whole copies over a long run" (seed: Int) {
  var trial = Trial.new(seed), rng = random.stream(seed, 1)
  key_count = 2 << rng.below(8)
  for _ in 0..950 { trial.run(random_step(edit rng, key_count)) }
  trial.finish()
}
