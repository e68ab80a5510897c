# Reviews

## 2027-01-06, after "Edit a value in place"
I found no bug.

### What I tried
All of it ran in a separate program that imports the package.
- 1,000 random runs of 6,000 calls, against whole copies, with case-blind Text keys, list values, and a comparison that returns the smallest and largest Int. They mixed batches, edits, releases and pruning with 4 million steps of bounded scans and listings. Every value, spelling and count agreed.
- Values that are optional, `()`, Frozen, shared or not copyable, and editing the key -0.0 as 0.0. No snapshot saw an edit. A function that fails, or that reads the map it's editing, doesn't compile.
- Editing one field of a record that holds 1 to 100,000 numbers inline. It took about 70 ns at every size.
- A million edits with a snapshot before each, released in order, in reverse and at random (under 3 s each). 100,000 flushes of three edits among a million keys (1.4 s). Seeds of 0, -1 and both ends of i128.
- Memory without calls to `prune`: 14 MB after 10,000 edits or 10 million, with 500 rolling snapshots. Stored values also stayed level over 8 million edits with nested snapshots.
- README.md's three examples print what it says, and test/large.stet passes.

I didn't try the real limit of 2^32 - 1 values.

### For the owner to decide
None of these breaks the spec.
1. **An edit can pause to free another key's old value.** Put a list of 5 million Texts, take a snapshot, edit the list and release the snapshot. The next edit, of a different and tiny value, took 50 ms instead of 2 µs. README.md's "Pruning" allows that, but its "Editing a value" says that an edit costs one search plus your function. Calling `prune` after the release moves the pause there.
2. **A new snapshot before every edit brings back the cost that the ticket complained of.** 100,000 appends took 2.2 s, against 4 ms. README.md warns of it. A simulation that pins every tick pays for one copy of each value that it edits in that tick.
3. **A comparison that isn't a total order loses keys without warning.** With `a -% b`, put 0, 6 × 10^18 and -6 × 10^18. `size` is 3, but `get` doesn't find the second key. README.md requires a total order, and the map only checks that a key equals itself.

You've already settled these two, and they're still as README.md says:
- A map's copy accepts a snapshot that the original took after the copying. It answered 99 where the original had 1.
- Releasing 4,000 snapshots of 100,000 old values from newest to oldest, with `prune()` after each, took 22 s. From oldest to newest it took 6 ms.
