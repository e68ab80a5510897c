// A simulation that reports on one tick while it computes later ones. On each tick, half of one
// town's people move to another, so a report that mixed two ticks would have the wrong total.

import mvmap { VersionedMap, natural_order }

type Towns = VersionedMap<Text, Int>

// Both towns change in one batch, so no reader sees people on the road.
fn migrate(edit towns: Towns, origin: Text, destination: Text) {
  people = towns.get(origin) else panic("people only leave a town that exists")
  movers = people / 2
  arrived = (towns.get(destination) else 0) + movers
  towns.apply([:put(origin, people - movers), :put(destination, arrived)])
}

// Prints one town per tick, and runs the simulation between the lines.
fn report_while_running(edit towns: Towns, moves: [(Text, Text)]) {
  snapshot = towns.snapshot()
  Console.print("Report on version {snapshot.version}")

  var cursor = towns.scan(snapshot), total = 0, tick = 0
  while cursor.next(towns) is some(entry) {
    Console.print("  {entry.key}: {entry.value} (the map is at version {towns.version})")
    total += entry.value

    if moves.get(tick) is some((origin, destination)) { migrate(edit towns, origin, destination) }
    tick += 1
  }

  Console.print("  Total: {total}")
  towns.release(snapshot)
}

// Runs one tick, and prints just the towns that it changed.
fn report_one_tick(edit towns: Towns, origin: Text, destination: Text) {
  before = towns.snapshot()
  migrate(edit towns, origin, destination)
  after = towns.snapshot()
  Console.print("Changes in version {after.version}")

  var cursor = towns.changes(before, after)
  while cursor.next(towns) is some(row) {
    Console.print("  {row.key}: from {row.before else 0} to {row.after else 0}")
  }

  towns.release(before)
  towns.release(after)
}

fn main() {
  var towns = Towns.new(natural_order, seed: Random.bytes(8).load_le64(0))
  towns.apply([:put("Ash", 400), :put("Birch", 200), :put("Elm", 100)])

  report_while_running(edit towns, [("Ash", "Elm"), ("Birch", "Cedar"), ("Elm", "Ash")])
  towns.prune()
  Console.print("After pruning, {towns.stored_count()} values are stored for {towns.size} towns")
  report_while_running(edit towns, [])
  report_one_tick(edit towns, "Elm", "Alder")
}
