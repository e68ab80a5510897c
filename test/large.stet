// Runs a million keys, a hundred thousand snapshots of one key, a million batches and a million
// edits through the built package. It checks every answer, and prints the time that each part
// takes.

import mvmap { VersionedMap, natural_order }

type Numbers = VersionedMap<Int, Int>

const key_count = 1_000_000
const batch_size = 100
const snapshot_count = 100_000
const flush_count = 1000
const batch_count = 1_000_000
const append_count = 1_000_000

data WrongAnswer { part: Text }
data TooSlow { part: Text }

fn timed<E>(part: Str, count: Int, is_right: fn() -> Bool fails E) {
  start = Clock.monotonic()
  if not is_right() { fail WrongAnswer { part } }
  report(part, count, Clock.monotonic() - start)
}

fn report(part: Str, count: Int, time: Duration) {
  nanoseconds = time.micros() * 1000 / count
  Console.print("{part.pad_end(40)} {"{nanoseconds}".pad_start(6)} ns each")
}

// Visits every key once as n goes from 0 to key_count, since the factor is prime.
fn scattered(n: Int) -> Int { n * 618_031 % key_count }

fn write_all(edit map: Numbers, change: fn(Int) -> mvmap.Change<Int, Int>) {
  for start in 0..key_count by batch_size {
    map.apply(List.filled_by(batch_size, n => change(start + n)))
  }
}

// Whether the snapshot has every key, with its own number as its value.
fn has_first_values(map: Numbers, snapshot: mvmap.Snapshot) -> Bool {
  var cursor = map.scan(snapshot), expected = 0
  while cursor.next(map) is some(entry) {
    if entry.key != expected or entry.value != expected { return false }
    expected += 1
  }

  expected == key_count
}

// A key, with its values before and after.
type Row = (Int, Int?, Int?)

// Whether a listing yields just these rows, in order.
fn lists(
  map: Numbers,
  first: mvmap.Snapshot,
  second: mvmap.Snapshot,
  count: Int,
  row_at: fn(Int) -> Row,
) -> Bool {
  var cursor = map.changes(first, second)
  for n in 0..count {
    found = cursor.next(map) else return false
    row: Row = (found.key, found.before, found.after)
    if row != row_at(n) { return false }
  }

  cursor.next(map) is none
}

fn many_keys(order: Str, key_at: fn(Int) -> Int) {
  Console.print("{key_count.with_commas()} keys in {order} order")
  var map = Numbers.new(natural_order, seed: 1)
  empty = map.snapshot()
  timed("  put a new key", key_count, () => {
    write_all(edit map, n => :put(key_at(n), key_at(n)))
    map.size == key_count
  })

  timed("  get", key_count, () => every n in 0..key_count { map.get(key_at(n)) == key_at(n) })

  // This would take many minutes if a scan went on looking for a visible key beyond its range.
  timed("  scan a range that has nothing visible", key_count / 10, () => {
    for n in 0..key_count / 10 {
      var cursor = map.scan(empty, :inclusive(key_at(n)), :exclusive(key_at(n) + 10))
      if cursor.next(map) is not none { return false }
    }

    true
  })

  snapshot = map.snapshot()
  timed("  scan", key_count, () => has_first_values(map, snapshot))
  timed("  put over a pinned value", key_count, () => {
    write_all(edit map, n => :put(key_at(n), -1))
    map.stored_count() == 2 * key_count
  })

  timed("  scan past newer values", key_count, () => has_first_values(map, snapshot))

  later = map.snapshot()
  timed("  list a change, if every key has one", key_count, () => {
    lists(map, snapshot, later, key_count, key => (key, key, -1))
  })

  map.release(later)
  map.release(snapshot)
  timed("  prune", key_count, () => map.prune() == 0 and map.stored_count() == key_count)
  timed("  edit", key_count, () => {
    for n in 0..key_count { _ = map.edit_value(key_at(n), value => value += n) }
    map.stored_count() == key_count
  })

  if not every n in 0..key_count { map.get(key_at(n)) == n - 1 } {
    fail WrongAnswer { part: "edit" }
  }

  timed("  delete", key_count, () => {
    write_all(edit map, n => :delete(key_at(n)))
    map.stored_count() == 0
  })
}

fn many_snapshots() {
  Console.print("{snapshot_count.with_commas()} snapshots of one key")
  var map = Numbers.new(natural_order, seed: 2), snapshots = List<mvmap.Snapshot>()
  timed("  put and pin", snapshot_count, () => {
    for n in 0..snapshot_count {
      map.apply([:put(0, n)])
      snapshots.push(map.snapshot())
    }

    map.stored_count() == snapshot_count
  })

  timed("  get at a snapshot", snapshot_count, () => {
    every n, snapshot in snapshots { map.get_at(snapshot, 0) == n }
  })

  timed("  release and prune", snapshot_count, () => {
    for snapshot in snapshots {
      map.release(snapshot)
      map.prune()
    }

    map.stored_count() == 1
  })
}

// Each round overwrites 5 keys, deletes 3 and adds 2, and then lists those changes.
fn small_flushes(order: Str, key_at: fn(Int) -> Int) {
  Console.print(
    "{flush_count.with_commas()} flushes of 10 changes, among keys put in {order} order"
  )
  var map = Numbers.new(natural_order, seed: 3), listing = 0s
  write_all(edit map, n => :put(2 * key_at(n), 0))
  var flushed = map.snapshot()
  for round in 0..flush_count {
    rows: List<Row> = List
      .filled_by(10, n => {
        key = 2 * scattered(10 * round + n)
        row: Row = if n < 5 {
          (key, 0, 1)
        } else if n < 8 {
          (key, 0, none)
        } else {
          (key + 1, none, 2)
        }

        row
      })
      .sorted_by(row => row.0)

    map.apply(rows.map(row => if row.2 is some(value) {
      :put(row.0, value)
    } else {
      :delete(row.0)
    }))

    snapshot = map.snapshot()
    start = Clock.monotonic()
    if not lists(map, flushed, snapshot, rows.size, n => rows[n]) {
      fail WrongAnswer { part: "flush" }
    }

    listing += Clock.monotonic() - start
    map.release(flushed)
    flushed = snapshot
  }

  report("  list a change", 10 * flush_count, listing)
}

// Each batch overwrites one of 100 keys, adds a new key, and deletes the one that it added before.
fn many_batches() {
  Console.print("{batch_count.with_commas()} batches between two snapshots")
  var map = Numbers.new(natural_order, seed: 4)
  map.apply(List.filled_by(100, key => :put(key, -1)))
  first = map.snapshot()
  timed("  apply three changes", batch_count, () => {
    for n in 0..batch_count {
      map.apply([:put(n % 100, n), :put(101 + n, n), :delete(100 + n)])
    }

    map.apply([:delete(100 + batch_count)])
    map.stored_count() == 200
  })

  second = map.snapshot()
  timed("  list a change", 100, () => {
    lists(map, first, second, 100, key => (key, -1, batch_count - 100 + key))
  })
}

// Grows one key's list by edits, and returns the time that they took.
fn time_appends(count: Size, is_pinned: Bool) -> Duration {
  var map = VersionedMap<Text, List<Int>>.new(natural_order, seed: 5)
  map.apply([:put("log", [])])
  if is_pinned { _ = map.snapshot() }

  start = Clock.monotonic()
  for n in 0..count { _ = map.edit_value("log", log => log.push(n)) }
  time = Clock.monotonic() - start

  is_right = map.get("log") is some(log)
    and log == List.filled_by(count, n => n)
    and map.version == count + 1
    and map.stored_count() == if is_pinned { 2 } else { 1 }
  if not is_right { fail WrongAnswer { part: "append" } }
  time
}

// One long run should take as long as ten short ones, and would take ten times that if each edit
// copied the list. The best of three tries counts, since the machine may be busy.
fn many_appends(title: Str, is_pinned: Bool) {
  Console.print("{append_count.with_commas()} appends {title}")
  var short = 1h, long = 1h
  for _ in 0..3 {
    var total = 0s
    for _ in 0..10 { total += time_appends(append_count / 10, is_pinned) }
    short = min(short, total)
    long = min(long, time_appends(append_count, is_pinned))
  }

  report("  append, in ten runs", append_count, short)
  report("  append, in one run", append_count, long)
  if long > short * 4 { fail TooSlow { part: "append" } }
}

fn by_hand(a: F64, b: F64) -> Int {
  if a < b { -1 } else if a > b { 1 } else { 0 }
}

// This would take many minutes if each NaN were compared with every key.
fn many_nans() {
  Console.print("NaNs among {key_count.with_commas()} keys, under a hand-written comparison")
  nan = 0.0 / 0.0
  var map = VersionedMap<F64, Int>.new(by_hand, seed: 6)
  map.apply(List.filled_by(key_count, n => :put(F64(n), n)))
  timed("  turn down a put, a delete and an edit", key_count / 10, () => {
    for _ in 0..key_count / 10 {
      _ = map.apply([:put(nan, -1)]) catch mvmap.UnorderedKey(_) {}
      _ = map.apply([:delete(nan)]) catch mvmap.UnorderedKey(_) {}
      _ = map.edit_value(nan, value => value = -1)
    }

    map.version == 1 and map.size == key_count and map.get(0.0) == 0
  })
}

fn main() {
  many_keys("ascending", n => n)
  many_keys("scattered", scattered)
  many_snapshots()
  small_flushes("ascending", n => n)
  small_flushes("scattered", scattered)
  many_batches()
  many_appends("with no snapshot", is_pinned: false)
  many_appends("after a snapshot", is_pinned: true)
  many_nans()
}
