#!/bin/sh
# Adds the package to a fresh program, whose comparison isn't even a total order. That program makes
# no claims, so it has to pass `stet prove` without proving any of the package's.
set -eu

package=$PWD
program=$(mktemp -d)
trap 'rm -rf "$program"' EXIT

stet new "$program" tool empty
cd "$program"
stet add "$package" local/mvmap

cat > src/main.stet <<'END'
import local/mvmap { VersionedMap, natural_order }

fn main() {
  var readings = VersionedMap<F64, Text>.new(natural_order, seed: 1)
  empty = readings.snapshot()
  readings.apply([:put(0.5, "low"), :delete(1.5)])
  snapshot = readings.snapshot()
  var edits = 0
  _ = readings.edit_value(0.5, text => {
    text.add("er")
    edits += 1
  })

  Console.print("{readings.get(0.5) else "none"} after {edits} edit")
  var cursor = readings.scan(snapshot)
  while cursor.next(readings) is some(entry) { Console.print(entry.value) }
  var changes = readings.changes(empty, snapshot)
  while changes.next(readings) is some(row) { Console.print("{row.key}") }
  readings.release(snapshot)
  readings.prune()
}
END

stet prove > report.txt 2>&1 || { cat report.txt; exit 1; }
if grep '^Proved' report.txt; then
  echo "the importer had to prove the package's claims"
  exit 1
fi

test "$(stet run src/main.stet)" = "lower after 1 edit
low
0.5"
