# mvmap
This is an ordered map that remembers its past, so that a long scan can go on between writes. Each batch of puts and deletes makes one new version, and a snapshot pins a version for reading, whatever is written meanwhile. It suits a storage engine's in-memory table, or a simulation that reports on one tick while it computes later ones.

## Scanning while you write
Add the package to a Stet project with `stet add PATH/TO/THIS/FOLDER local/mvmap`. It uses no ports. Put this program in src/main.stet, and run it with `stet run`. There's a longer one in demo/main.stet.

```stet
import local/mvmap { VersionedMap, natural_order }

fn main() {
  var stock = VersionedMap<Text, Int>.new(natural_order, seed: Random.bytes(8).load_le64(0))
  stock.apply([:put("bolts", 40), :put("nuts", 25), :put("washers", 9)])

  snapshot = stock.snapshot()
  var cursor = stock.scan(snapshot, low: :inclusive("bolts"), high: :exclusive("washers"))
  while cursor.next(stock) is some(entry) {
    Console.print("{entry.key}: {entry.value}")  // Prints "bolts: 40", and then "nuts: 25".
    stock.apply([:delete("nuts"), :put("clips", 7)])
  }

  stock.release(snapshot)
  stock.prune()
}
```

- **Release each snapshot,** since dropping one doesn't. Snapshots and cursors are plain values. A copy of a snapshot is the same snapshot, and a copy of a cursor goes on by itself.
- **Give each map its own seed.** It sets the skip list's heights, and it's how a map refuses another's snapshots and cursors, with `:other_map`. Maps with the same seed, such as a map and its copy, can't tell, and mixing theirs up may give wrong answers or panic.
- **The comparison has to be a total order.** It's a named function that returns a negative number, 0 or a positive number. `natural_order` uses the type's own `<`.
- **Keys and values can be of any types that own their data.** Reads borrow them from the map. Only `edit_value` needs types that can be copied.

| Call | What it does |
|-|-|
| `VersionedMap<K, V>.new(compare, seed)` | It makes an empty map, at version 0. |
| `apply(batch)` | It makes a list of `:put(key, value)` and `:delete(key)` changes, in order, and returns the new version. |
| `edit_value(key, change)` | It calls your function on a key's value, and returns the new version, or none if the key isn't there. |
| `get(key)`, `get_at(snapshot, key)` | They return a key's value in the present or in a snapshot, or none. |
| `snapshot()` | It pins the present version. |
| `scan(snapshot, low, high)` | It returns a cursor that yields each `key` and `value` in order. A bound is `:inclusive(key)`, `:exclusive(key)` or, by default, `:unbounded`. |
| `changes(first, second, low, high)` | It returns a cursor that yields each changed `key` in order, with its `before` and `after`. |
| `cursor.next(map)` | It takes one step, and returns none at the end. |
| `release(snapshot)` | It unpins the snapshot. Using that or its cursors then fails with `:released`. |
| `prune(limit)` | It looks at up to `limit` old values, or all by default, and frees those that nobody sees. It returns the number still waiting. |
| `version`, `size` | These are the present version and its number of keys. |
| `snapshot_count()`, `stored_count()` | They count the pinned snapshots, and the stored values, including old ones. |

## Editing a value
`edit_value` hands your function the value where it is, so appending to a list doesn't get slower as the list grows.

```stet
import local/mvmap { VersionedMap, natural_order }

// An edit doesn't add a key, so the first item needs a put.
fn append(edit logs: VersionedMap<Text, List<Int>>, name: Text, item: Int) {
  if logs.edit_value(name, log => log.push(item)) is none { logs.apply([:put(name, [item])]) }
}

fn main() {
  var logs = VersionedMap<Text, List<Int>>.new(natural_order, seed: Random.bytes(8).load_le64(0))
  for item in 0..3 { append(edit logs, "log", item) }
  if logs.get("log") is some(log) { Console.print("{log}") }  // Prints "[0, 1, 2]".
}
```

Your function may use your local variables. It returns nothing, and can't fail. An edit makes one version even if your function changes nothing, and can't be part of a batch.

If a snapshot sees the value, the edit first copies it and its key. Later edits change that copy in place, until you take another snapshot. So if you hold a new snapshot across every edit, you pay for a copy each time.

## Listing changes
An incremental flush keeps the snapshot that it last wrote out, and writes just what has changed since.

```stet
import local/mvmap { Snapshot, VersionedMap, natural_order }

// Returns the snapshot to pass to the next flush.
fn flush(edit table: VersionedMap<Text, Int>, flushed: Snapshot) -> Snapshot {
  snapshot = table.snapshot()
  var cursor = table.changes(flushed, snapshot)
  while cursor.next(table) is some(row) {
    if row.after is some(value) {
      Console.print("put {row.key} {value}")
    } else {
      Console.print("delete {row.key}")
    }
  }

  table.release(flushed)
  snapshot
}

fn main() {
  var table = VersionedMap<Text, Int>.new(natural_order, seed: Random.bytes(8).load_le64(0))
  var flushed = table.snapshot()
  table.apply([:put("bolts", 40), :put("nuts", 25), :put("washers", 9)])
  flushed = flush(edit table, flushed)  // Prints all three.

  table.apply([:put("bolts", 38), :delete("nuts")])
  flushed = flush(edit table, flushed)  // Prints "put bolts 38", and then "delete nuts".
  table.release(flushed)
}
```

A key is listed if just one of the snapshots has it, or if they have it from different puts or edits, even of an equal value. So `before` or `after` may be none, but never both, and what happened in between doesn't show. The key is spelled as in the second snapshot, or as in the first if the second lacks it.

Any two pinned snapshots will do. If the first is the newer one, the listing says how to undo the changes. The cursor pins nothing, so keep both snapshots until you've finished with it.

## Pruning
An overwritten or deleted value is freed at once if no snapshot sees it. Otherwise it's kept until those snapshots are released, and then waits for pruning. So a long-lived snapshot keeps only its own version.

A batch prunes up to two waiting values for each of its changes, and an edit prunes up to two. You needn't call `prune` while writes keep coming. Call it to free values sooner, with a limit if the pause matters. The map reuses freed nodes, but doesn't shrink its list of them.

## What's proved
A rule with a star is proved only if the comparison is a total order. `natural_order` is proved to be one for Int and Text. It isn't one for floats, because of NaN.

- **A cursor yields exactly what a copy taken at its snapshot would,**\* and a lookup in the snapshot agrees. Writing, pruning, and taking or releasing other snapshots make no difference, even between steps.
- **A listing yields exactly the keys in its range that changed,**\* once each and in order, whatever is done meanwhile. Replaying it on a copy of the first snapshot gives the second, within the range. A key changes only when a batch names it or you edit it.
- **A batch is seen whole or not at all.**\* Each key gets what the batch's last change to it says, and every other key is as it was.
- **A batch adds exactly one to the version, or is refused and changes nothing.** It's refused just for lack of room or for a bad key, as "Rare limits" describes. Under a total order, no key is bad.
- **After an edit, the key has just what your function made of its value.**\* It keeps its stored spelling, and every other key is as it was. An edit returns none just when the key isn't there, and is refused just when the map is full and a snapshot sees the value.
- **An edit calls your function once and adds exactly one to the version, or doesn't call it and changes nothing.**
- **While the map has two or more keys, writing a key that's equal to every key changes nothing.**
- **Pruning doesn't change what the present or any pinned snapshot sees.** When `prune` returns 0, as it does with no limit, the map stores nothing else.
- **A snapshot can be read exactly while it's pinned,** and a listing exactly while both of its snapshots are. A released snapshot is refused for good, and releasing it unpins no other.
- **`size` is the number of keys that `get` finds,**\* and `stored_count()` is the number of stored values.
- **Lookups, scans, writes, `release` and `prune` always end,** and panic only as "Rare limits" says. Under a total order, listings always end too, and don't panic.

The laws about several calls are in proved.stet. The proofs have these limits:
- They're checked for maps from Int to Int, with any comparison, and with one stand-in for an edit's function, which can leave any value. Most claims about a single call are also checked for Text keys in their natural order. Other types run the same code, and your program only proves the claims again if one of its own relies on them.
- They assume the claims of Stet's own libraries, and that each snapshot and cursor is used with the map that made it, and not a copy.
- They say nothing about time, running out of memory, or a function of yours that panics or never returns.

## What's only tested
- All that "Speed" says of how costs grow is only tested or measured. costs.tests counts comparisons and links, and test/large.stet runs a million keys.
- The pace of pruning, the reuse of nodes, and that memory stays bounded without calls to `prune` are only tested.
- So are the answers for float keys, `snapshot_count()`, that the seed decides the heights, and the refusal of another map's snapshot.
- The tests of `Full` lower the capacity to a few values, so none reaches the real limit.

The tests in tests/ have a file for each subject, and tests/model.tests checks the whole package against a plain version that copies the map for each snapshot. Run them with `stet test --scripts`, and the proofs with `stet prove`.

## Speed
A lookup, a write and the start of a scan take expected logarithmic time in the number of stored values. An edit also pays for your function, and for any copy. Each step of a scan, including its first, pays for the stored values that it skips because its snapshot doesn't see them. So for one key of an old snapshot, use `get_at`.

A listing takes expected logarithmic time to start, and for each value that was written or deleted since its older snapshot, even after its newer one. It doesn't pay for the other keys.

test/large.stet printed these times on one machine, in nanoseconds, for a million Int keys with Int values. Each such value takes about 80 bytes.

| | Ascending keys | Scattered keys |
|-|-:|-:|
| Put a new key | 210 | 1,700 |
| Put over a pinned value | 300 | 2,700 |
| Get | 200 | 2,100 |
| Step a cursor | 14 | 160 |
| Prune a value | 41 | 220 |
| List a key, if 10 keys have changed | 2,600 | 2,900 |
| List a key, if every key has | 230 | 550 |

### Slow cases, and the way round each
- **Listing a backlog of ticks one by one takes quadratic time,** since each listing pays for all the later writes. List each tick as soon as it's made. For 2,000 ticks of 100 puts among 100,000 keys, that took 0.4 s instead of 60 s.
- **Draining the map from the front by unbounded scans takes quadratic time while an old snapshot is pinned,** since each scan skips all the deleted values. Start each scan after the last key that you took, with `low: :exclusive(key)`.
- **Releasing many snapshots from newest to oldest, with `prune()` after each,** looks at an old value once for every snapshot that sees it. Go from oldest to newest, or prune once at the end. `release` itself takes a few milliseconds for each million old values that the snapshot held.
- **Whichever call frees a large value pays for all of it.** An edit of an empty list can take 200 ms to prune another key's old list of five million Texts. To choose when you pause, call `prune()` after you release a snapshot, and before your next write.

## Rare limits
**A map holds up to 2^32 - 1 values,** including old ones. A batch with more puts than there's room for fails with `Full`, and changes nothing. So does an edit that has no room for its copy.

**These cases panic:**
- You give `prune` a negative limit.
- The map runs out of numbers for versions or snapshots, after about 2^63 of either.
- The skip list needs more than 2^32 links above its third level. A full map is expected to need about 2% of that.

### NaN and other bad keys
Build a comparison of floats from `natural_order`, which keeps a NaN out even of an empty map. For example, `natural_order(b, a)` gives descending order.

A batch with a bad key fails with `UnorderedKey` and changes nothing, though `Full` is reported first. There are two kinds:
- **A key that isn't equal to itself can't be put.** Under `natural_order`, that's one which is or holds a NaN.
- **A key that's equal to every key can't be put or deleted,** if the map has two or more keys before the call, and an edit of it finds nothing. A NaN is such a key under `if a < b { -1 } else if a > b { 1 } else { 0 }`. A key counts if it's equal to every stored key, including old ones, or to the first and the last though those differ.

That second check catches nothing in a map of fewer than two keys, where a NaN can still destroy a value, or get in and spoil later calls. It costs a write one or two comparisons, but can take a pass over the stored values if the comparison isn't a total order. Reads aren't checked, so looking up such a NaN may give another key's value. Don't count on the check for any other flaw in a comparison, such as a subtraction that wraps.
