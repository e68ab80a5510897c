// The maps, comparisons and ways of reading a map that several files of tests share.

import mvmap { ChangeCursor, Cursor, Snapshot, VersionedMap, natural_order }

pub type Letters = VersionedMap<Text, Int>

pub fn new_map() -> Letters { Letters.new(natural_order, seed: 1) }

pub fn ignoring_case(a: Text, b: Text) -> Int { natural_order(a.lower_ascii(), b.lower_ascii()) }

// The usual hand-written comparison of floats, which calls a NaN equal to every key.
pub fn by_hand(a: F64, b: F64) -> Int {
  if a < b { -1 } else if a > b { 1 } else { 0 }
}

// A key or a value that can't be copied, and has no order of its own.
pub unique type Ticket { pub number: Int }

pub fn by_number(a: Ticket, b: Ticket) -> Int { natural_order(a.number, b.number) }

// Runs a scan to its end, and gives what it yields as "a=1 b=2".
pub fn scanned<K: Owned + Shown, V: Owned + Shown>(
  take cursor: Cursor<K>,
  map: VersionedMap<K, V>,
) -> Text {
  var entries = List<Text>()
  while cursor.next(map) is some(entry) { entries.push("{entry.key}={entry.value}") }
  entries.join(" ")
}

// Scans the present version. It pins that in a copy of the map, so the caller's is left alone.
pub fn scanned_now<K: Owned + Shown, V: Owned + Shown>(take map: VersionedMap<K, V>) -> Text {
  snapshot = map.snapshot()
  scanned(map.scan(snapshot), map)
}

// Runs a listing to its end, and gives what it yields as "(a, 1, 2) (b, 3, none)".
pub fn listed(take cursor: ChangeCursor<Text>, map: Letters) -> Text {
  var rows = List<Text>()
  while next_row(edit cursor, map) is some(row) { rows.push(row) }
  rows.join(" ")
}

pub fn next_row(edit cursor: ChangeCursor<Text>, map: Letters) -> Text? {
  row = try cursor.next(map)
  "({row.key}, {shown(row.before)}, {shown(row.after)})"
}

fn shown(value: Int?) -> Text {
  if value is some(number) { "{number}" } else { "none" }
}
