# Reviews

## 2027-01-06, after "Edit a value in place"
I found no bug.

### What I tried
All of it ran in a separate program that imports the package.
- 1,000 random runs of 6,000 calls, against whole copies, with case-blind Text keys, list values, and a comparison that returns the smallest and largest Int. They mixed batches, edits, releases and pruning with 4 million steps of bounded scans and listings. Every value, spelling and count agreed.
- Values that are optional, `()`, Frozen, shared or not copyable, and editing the key -0.0 as 0.0. No snapshot saw an edit. A function that fails, or that reads the map it's editing, doesn't compile.
- Editing one field of a record that holds 1 to 100,000 numbers inline. It took about 70 ns at every size.
- A million edits with a snapshot before each, released in order, in reverse and at random (under 3 s each). 100,000 flushes of three edits among a million keys (1.4 s). Seeds of 0, -1 and both ends of i128.
- Memory without calls to `prune`: 14 MB after 10,000 edits or 10 million, with 500 rolling snapshots. Stored values also stayed level over 8 million edits with nested snapshots.
- README.md's three examples print what it says, and test/large.stet passes.

I didn't try the real limit of 2^32 - 1 values.

### For the owner to decide
None of these breaks the spec.
1. **An edit can pause to free another key's old value.** Put a list of 5 million Texts, take a snapshot, edit the list and release the snapshot. The next edit, of a different and tiny value, took 50 ms instead of 2 µs. README.md's "Pruning" allows that, but its "Editing a value" says that an edit costs one search plus your function. Calling `prune` after the release moves the pause there.
2. **A new snapshot before every edit brings back the cost that the ticket complained of.** 100,000 appends took 2.2 s, against 4 ms. README.md warns of it. A simulation that pins every tick pays for one copy of each value that it edits in that tick.
3. **A comparison that isn't a total order loses keys without warning.** With `a -% b`, put 0, 6 × 10^18 and -6 × 10^18. `size` is 3, but `get` doesn't find the second key. README.md requires a total order, and the map only checks that a key equals itself.

You've already settled these two, and they're still as README.md says:
- A map's copy accepts a snapshot that the original took after the copying. It answered 99 where the original had 1.
- Releasing 4,000 snapshots of 100,000 old values from newest to oldest, with `prune()` after each, took 22 s. From oldest to newest it took 6 ms.

## 2027-01-06, a second review
I found no bug.

### What I tried
I looked where the review above didn't, again from a separate program.
- Every pair of bounds over every pair of 10 snapshots, against known answers (4.4 million listings, and the scans too). The keys were both ends of Int and u64, infinities, empty, NUL and non-ASCII Text, byte lists that are prefixes of each other, tuples, Bools and `()`.
- Writing what a cursor had just yielded back to 200,000 keys, and then undoing it all by applying a reversed listing as it was read.
- 16 tasks that scan and write one map in turn, and reading 64 snapshots by `parallel.map`. Every total was right.
- An edit's function that waits, one that releases a snapshot of a nested map, and one that panics in a draft copy under `tasks.isolated` while a cursor is open.
- JavaScript and Wasm builds of a caller, with 200 random runs each against JavaScript's Map.
- A caller whose own claim relies on `apply`'s. `stet prove` passed for Text keys with list values (45 s), and for floats (80 s).
- Speed with 50 million keys, after emptying and refilling a million four times, with a million snapshots of one version, with a million changes to one key in a batch, and with a comparison that holds a list of a million ranks. None was slow.
- A window of 10,000 keys that slid 3 million times, with flushes, one old snapshot and no `prune`. It never stored more than 20,100 values.

I didn't try the real limit of 2^32 - 1 values either.

### For the owner to decide
None of these breaks the spec.
1. **Listing a backlog of ticks, one by one, takes quadratic time.** Put 100,000 keys. Make 2,000 batches of 100 random puts, with a snapshot after each, and only then list the changes between each snapshot and the next. That took 60 s, against 0.3 to 0.4 s if each tick is listed as soon as it's made. With 1,000 batches it took 12 s. README.md and rule 10 of NOTES.md say that a listing pays for later writes too, but a simulation whose reports fall behind gets slower the further behind they are.
2. **One old snapshot makes it quadratic to drain the map from the front.** Put 100,000 keys and keep a snapshot. Then, until the map is empty, take a new snapshot, read its first key by an unbounded scan, release it and delete that key. That took 35 s, against 14 ms without the old snapshot. SPEC.md lets a scan pay for the entries that it skips.
3. **The usual hand-written float comparison lets a NaN overwrite another key.** With `if a < b { -1 } else if a > b { 1 } else { 0 }` and seed 1, put 1=a, 2=b and 3=c, and then NaN=x. That put is accepted, a scan gives NaN=x, 2=b, 3=c, and `get` gives x for 1, 2 and 3. This is a likelier way into item 3 of the review above: the comparison isn't a total order, but it says that a NaN equals itself, so `UnorderedKey` doesn't catch it.
