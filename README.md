# mvmap
An ordered map that remembers its past, so that a long scan can go on between writes. Each batch of puts and deletes makes one new version. A snapshot pins a version, and its lookups and cursors see just that version, whatever is written or pruned meanwhile. The map can also edit a value in place, and list what changed between two snapshots. It suits a storage engine's in-memory table, or a simulation that reports on one tick while it computes later ones.

Add it to a Stet project with `stet add PATH/TO/THIS/FOLDER local/mvmap`. It uses no ports.

```stet
import local/mvmap { VersionedMap, natural_order }

fn main() {
  var stock = VersionedMap<Text, Int>.new(natural_order, seed: Random.bytes(8).load_le64(0))
  stock.apply([:put("bolts", 40), :put("nuts", 25), :put("washers", 9)])

  snapshot = stock.snapshot()
  var cursor = stock.scan(snapshot, low: :inclusive("bolts"), high: :exclusive("washers"))
  while cursor.next(stock) is some(entry) {
    Console.print("{entry.key}: {entry.value}")  // Prints "bolts: 40", and then "nuts: 25".
    stock.apply([:delete("nuts"), :put("clips", 7)])
  }

  stock.release(snapshot)
  stock.prune()
}
```

demo/main.stet is a longer example.

| Call | What it does |
|-|-|
| `VersionedMap<K, V>.new(compare, seed)` | Makes an empty map, at version 0. |
| `apply(batch)` | Makes a list of `:put(key, value)` and `:delete(key)` changes, in order, as one new version, and returns its number. |
| `edit_value(key, change)` | Calls your function to change a key's present value, as one new version, and returns its number. If the key isn't there, it returns none. |
| `get(key)` | Returns a key's present value, or none. |
| `snapshot()` | Pins the present version. |
| `get_at(snapshot, key)` | Returns the value that a key had in that version, or none. |
| `scan(snapshot, low, high)` | Returns a cursor. Each bound is `:inclusive(key)`, `:exclusive(key)` or, by default, `:unbounded`. |
| `cursor.next(map)` | Returns the next `key` and `value` in order, or none at the end. |
| `changes(first, second, low, high)` | Returns a cursor over what changed from one snapshot to another, with bounds as for `scan`. Its `next(map)` returns the next `key`, `before` and `after` in order, or none at the end. |
| `release(snapshot)` | Unpins it. After that, reading it, stepping its cursors or releasing it again fails with `:released`. |
| `prune(limit)` | Looks at up to `limit` of the old values that released snapshots held, or all of them by default. It frees those that nobody sees, and returns the number still waiting. |
| `version`, `size` | The present version, and its number of keys. |
| `snapshot_count()`, `stored_count()` | The snapshots that are still pinned, and the values in memory, including old ones. |

- **Keys and values** can be of any types that own their data. Reads borrow them from the map. Only `edit_value` ever copies them, so it alone needs types that can be copied.
- **The comparison** is a named function that returns a negative number, 0 or a positive number. It has to be a total order. `natural_order` uses the type's own `<`.
- **A key has to compare equal to itself,** which under `natural_order` rules out one that is or holds a NaN. A batch that puts such a key fails with `UnorderedKey`, and changes nothing.
- **A key can't be equal to every key,** as a NaN is under `if a < b { -1 } else if a > b { 1 } else { 0 }`. If the present version has two or more keys before the call, a batch that puts or deletes such a key fails with `UnorderedKey` and changes nothing, and an edit of it finds nothing. `Full` is reported first.
- **That check has limits.** It catches nothing in a map of fewer than two keys, where a NaN can still destroy a value, or get in and spoil later calls. Don't count on it for any other flaw in a comparison, such as a subtraction that wraps. Reads aren't checked, so looking up such a NaN may give another key's value.
- **So build a comparison of floats from `natural_order`,** which refuses to put a NaN even in an empty map. For example, `natural_order(b, a)` gives descending order.
- **Give each map its own seed.** It sets the skip list's heights, and it's how a map refuses another's snapshots and cursors, with `:other_map`. Maps with the same seed, such as a map and its copy, can't tell, and mixing theirs up may give wrong answers or panic.
- **Release each snapshot,** since dropping one doesn't. Snapshots and cursors are plain values. A copy of a cursor goes on by itself, and a copy of a snapshot is the same snapshot.
- **A map holds up to 2^32 - 1 values,** including old ones. A batch with more puts than there's room left fails with `Full`, and changes nothing. So does an edit that has no room for its copy.

## Editing a value
`edit_value` hands your function the value where it is, so appending to a list doesn't get slower as the list grows.

```stet
import local/mvmap { VersionedMap, natural_order }

// An edit doesn't add a key, so the first item needs a put.
fn append(edit logs: VersionedMap<Text, List<Int>>, name: Text, item: Int) {
  if logs.edit_value(name, log => log.push(item)) is none { logs.apply([:put(name, [item])]) }
}

fn main() {
  var logs = VersionedMap<Text, List<Int>>.new(natural_order, seed: Random.bytes(8).load_le64(0))
  for item in 0..3 { append(edit logs, "log", item) }
  if logs.get("log") is some(log) { Console.print("{log}") }  // Prints "[0, 1, 2]".
}
```

- **Your function** may use your local variables. It returns nothing, and can't fail. It's called once if the edit makes a version, and not at all if the key isn't there or the edit is refused.
- **An edit makes one version,** even if your function changes nothing, and can't be part of a batch. The key keeps its stored spelling.
- **It costs one search for the key, your function, and pruning up to two old values,** however large the edited value is.
- **But if a snapshot sees the value, the edit first copies it and its key,** since the snapshot has to keep the old one. Later edits change that copy in place, until you take another snapshot. So if you hold a new snapshot across every edit, you pay for a copy each time.
- **That pruning can be a long pause.** The old values are those that released snapshots held, of any key, and freeing one takes time for all that it owns. So an edit of an empty list can take 200 ms to free another key's old list of five million Texts.
- **To take that pause when you choose, call `prune()` after you release a snapshot,** and before your next write. Edits then have nothing to free until you release another.

## Listing changes
An incremental flush keeps the snapshot that it last wrote out, and writes just what has changed since.

```stet
import local/mvmap { Snapshot, VersionedMap, natural_order }

// Returns the snapshot to pass to the next flush.
fn flush(edit table: VersionedMap<Text, Int>, flushed: Snapshot) -> Snapshot {
  snapshot = table.snapshot()
  var cursor = table.changes(flushed, snapshot)
  while cursor.next(table) is some(change) {
    if change.after is some(value) {
      Console.print("put {change.key} {value}")
    } else {
      Console.print("delete {change.key}")
    }
  }

  table.release(flushed)
  snapshot
}

fn main() {
  var table = VersionedMap<Text, Int>.new(natural_order, seed: Random.bytes(8).load_le64(0))
  var flushed = table.snapshot()
  table.apply([:put("bolts", 40), :put("nuts", 25), :put("washers", 9)])
  flushed = flush(edit table, flushed)  // Prints all three.

  table.apply([:put("bolts", 38), :delete("nuts")])
  flushed = flush(edit table, flushed)  // Prints "put bolts 38", and then "delete nuts".
  table.release(flushed)
}
```

- **A key is listed** if just one of the snapshots has it, or if they have it from different puts or edits, even of an equal value. So `before` or `after` may be none, but never both. What happened in between doesn't show.
- **It's spelled** as in the second snapshot, or as in the first if the second lacks it.
- **Any two pinned snapshots will do.** If the first is the newer one, the listing says how to undo the changes, still in the map's order.
- **The cursor pins nothing.** Starting or stepping it is refused if either snapshot is released or is another map's.

## Pruning
A value that's overwritten or deleted is freed at once if no snapshot sees it. Otherwise the newest snapshot that sees it holds it, as it does a value that an edit has copied. When that's released, the value waits for pruning, which frees it or hands it to an older snapshot that still sees it. So one long-lived snapshot keeps only its own version, and adds no work to pruning until it's released.

Each batch prunes up to two waiting values for each of its changes, and each edit prunes up to two, so you needn't call `prune` while writes keep coming. Call it to free them sooner, with a limit if the pause matters. These numbers count values and not their sizes, and whichever call frees a large value, be it a batch, an edit or `prune`, pays for all of it. The map reuses freed nodes, but doesn't shrink its list of them.

`release` takes time in proportion to the values that the snapshot held, which is a few milliseconds for a million. **To release many snapshots, go from oldest to newest, or prune once at the end.** If you go from newest to oldest and call `prune()` after each, an old value is looked at once for every snapshot that sees it.

## Speed
Each stored value is a node of one skip list, sorted by key and then from newest to oldest. A lookup, a change and finding the start of a cursor's range take expected logarithmic time in the number of stored values. Any step of a cursor, including its first, also pays for the stored values that it skips because its snapshot doesn't see them. So for one key of an old snapshot, use `get_at`.

A listing takes expected logarithmic time to start, and for each value that was put, edited, overwritten or deleted since its older snapshot, even after its newer one. It doesn't pay for the other keys, since each link above the lowest level is stamped with a version, and passes over nothing that has changed later than that.

test/large.stet prints these times, here in nanoseconds on one machine, as the median of nine runs, for a million Int keys with Int values. Scattered keys are slower because they miss the cache.

| | Ascending keys | Scattered keys |
|-|-:|-:|
| Put a new key | 210 | 1,700 |
| Put over a pinned value | 300 | 2,700 |
| Get | 200 | 2,100 |
| Step a cursor | 14 | 160 |
| Prune a value | 41 | 220 |
| List a change, if 10 keys have changed | 2,600 | 2,900 |
| List a change, if every key has | 230 | 550 |

So listing 10 changes among a million keys takes about 30 µs, and looks at fewer than a thousand stored values.

Editing an Int among those keys takes 10% to 20% longer than getting it. Appending to a list in a map of one key takes about 50 ns, whether the list grows to 100,000 items or to a million.

Checking for a key that's equal to every key adds one comparison to each change or edit, or two for the first key, however many versions are kept. With short Text keys, that's up to 30 ns. Only under a comparison that isn't a total order, as when a NaN has got in, can it take a pass over the stored values.

Each value takes about 80 bytes, of which the stamps are 16. Measured against the package without them, they add up to 13% to the time of writes and pruning at that size, and about 25% to writes in a map of 100 keys. They add nothing to lookups and scans.

## What's proved
A rule with a star is proved only if the comparison is a total order. `natural_order` is proved to be one for Int and Text. It isn't one for floats, because of NaN.

- **A cursor yields exactly what a copy taken at its snapshot would.**\* It gives each entry in its range, once and in order, and nothing else. A lookup in a snapshot agrees with that copy too. Batches, edits, pruning, and taking or releasing other snapshots make no difference, even between a cursor's steps.
- **A listing yields exactly the keys in its range that changed between its two snapshots.**\* It gives each once and in order, with its two values and the right spelling. Replaying it on a copy of the first snapshot gives exactly the second, within the range. Like a cursor, it stays right whatever else is done while its snapshots are pinned.
- **A key changes only when a batch names it or you edit it.**\* It then counts as changed since every earlier snapshot, even if its value is equal, unless neither that snapshot nor the new version has it.
- **A batch is seen whole or not at all.**\* In the new version, each key has what the batch's last change to it says, and every other key is as it was. No earlier snapshot sees any of it.
- **A batch either adds exactly one to the version, or is refused and changes nothing.** It's refused just when it has more puts than there's room for, or puts a key that doesn't compare equal to itself, or names a key that matches too much in a map of two or more. That's one which is equal to every stored key, or to the first and the last though those differ. Under a total order, only lack of room refuses it.
- **While the map has two or more keys, a key that's equal to every key changes nothing.** A batch that names it is refused, and an edit of it returns none.
- **After an edit, the key has just what your function made of its value.**\* The key keeps its stored spelling, and every other key is as it was. No earlier snapshot sees the edit.
- **An edit either calls your function once and adds exactly one to the version, or doesn't call it and changes nothing.**
- **An edit returns none just when the key isn't there.**\* It's refused just when the map is full and a snapshot sees the key's value.
- **Pruning doesn't change the stored keys and values that the present or any pinned snapshot sees.** When `prune` returns 0, which it does if it's given no limit, the map stores no others.
- **A snapshot can be read exactly while it's pinned,** and a listing exactly while both of its snapshots are. Once a snapshot is released it's refused for good, and releasing it unpins no other.
- **`size` is the number of keys that `get` finds.**\*
- **`stored_count()` is the number of stored values,** and is never more than 2^32 - 1.
- **`get`, `get_at`, `scan`, `cursor.next`, `release`, `prune`, `apply` and `edit_value` always end, and don't panic,** apart from the cases under "What's checked at run time".
- **`changes` and a listing's steps always end, and don't panic.**\*
- **Every level of the skip list keeps its nodes in the same order as the lowest.**

The laws about several calls are in proved.stet, and definitions.stet, cursor.stet and changes.stet define the words that the claims use.

### Where the proofs stop
- They're checked for maps from Int to Int, with any comparison. Most claims about a single call are also checked for Text keys in their natural order. Other types run the same code, and your program only proves the claims again if one of its own relies on them.
- The rules about edits are checked with one stand-in for your function, which notes the value that it's handed and replaces it with any value at all. Other functions run the same code.
- They assume that each snapshot and cursor is used with the map that made it, and not with a copy of that map.
- They say nothing of a comparison or an edit's function that panics or never returns, or of running out of memory.
- They assume the claims of Stet's own libraries.
- They say nothing about time, or about how soon old values are freed without a call to `prune`.

## What's checked at run time
These panic:
- A negative limit for `prune`.
- Running out of numbers for versions or snapshots, after about 2^63 of either.
- Needing more than 2^32 links above the skip list's third level. That depends on the random heights, and a full map is expected to need about 2% of that.

## What's only tested
- **That finding a key takes logarithmic time, however many versions are kept.** A test counts the comparisons and the links that `get`, `get_at`, a put, an edit, a delete and a cursor's first step in the newest snapshot take, with up to 1,024 versions of a key. On average they have to stay within 2 log2 n comparisons, for n stored values. Another checks that a write at either end doesn't pay for the old values there.
- That a scan doesn't pay for entries beyond its range, and that the map works with a million keys (test/large.stet).
- **That a listing doesn't pay for keys that nobody has written.** A test makes 1,000 listings of 10 changes among a million keys, and a sample of them have to read no more than 2,000 links and stamps each. Others check that it doesn't pay for older history, pruning, deletes of absent keys or writes beyond its range.
- **That a run of edits doesn't pay for the value's size.** test/large.stet times a million appends to one list, with and without an earlier snapshot. They may take at most four times as long as ten runs of 100,000.
- That keys which come and go between two snapshots leave no nodes or stamps behind. A million such batches were measured by hand, and took the same memory as a thousand.
- That float keys give the right answers under `natural_order`. The starred rules don't cover them.
- That a batch prunes two values for each change and an edit prunes two, that memory stays bounded without calls to `prune`, and that freed nodes are reused.
- `snapshot_count()`, that the seed decides the heights, and that another map's snapshot is refused as `:other_map`, including which refusal a listing gives if one of its snapshots is another map's.

tests/model.tests also checks the whole package against a plain version that copies the map for each snapshot. The tests of `Full` lower the map's capacity to a few values, so no test reaches the real limit.
