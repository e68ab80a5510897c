# Notes

## Open questions
None.

## Rules that must always hold
1. My cursor yields exactly what a copy taken at its snapshot would, whatever is written, edited or pruned meanwhile. So does a lookup.
2. I see all of a batch or none of it, and each batch makes exactly one new version.
3. Pruning never changes the present, or any version that I still have pinned.
4. Once I release a snapshot, reading it is refused for good, and everyone else's snapshots stay as they were.
5. Finding a key takes expected logarithmic time, however many versions of it are kept.
6. Once pruning has caught up, the map keeps nothing that neither the present nor a snapshot can see.
7. If I take a copy of a listing's first snapshot, put each listed "after" and delete each listed key that has none, I get exactly its second snapshot, within my range. No key that was left alone is listed.
8. My listing depends only on its bounds and its two versions, whatever is written, edited or pruned, and whichever other snapshots are taken or released, before it starts or between its steps.
9. Being able to list changes keeps no extra history. It adds no stored values, and with a fixed number of keys and snapshots, memory doesn't grow with the number of batches or edits.
10. A listing pays expected logarithmic time to start, and for each value that was put, edited, overwritten or deleted since its older snapshot. It doesn't pay for the keys that nobody has written since then.
11. After an edit, the key has just what my function made of its value, and every other key is as it was.
12. My function is called exactly once if the edit makes a version, and otherwise never. An edit that's refused changes nothing.
13. A run of edits takes time for finding the key, for my function and for freeing the old values that it prunes, however large the edited value is. Rule 1 comes first, so an edit of a value that a snapshot sees has to copy it, once.
14. While my map has two or more keys, a batch or an edit that names a key which is equal to every key changes nothing.
15. Under a total order, the check for such a key refuses nothing, and takes constant time, however many old versions are kept.

## Other rules that a user would notice
- An empty batch makes a version too, and deleting a key that isn't there is no error.
- When a put's key compares equal to a stored one but is spelled differently, the new version has the put's spelling.
- Under `natural_order`, looking up or deleting a NaN finds nothing, and as the bound of a scan or a listing it comes before every number. Only putting one is refused.
- In a map of two or more keys, a key counts as equal to every key if it's equal to all that are stored, including old ones, or to the first and the last of them though those differ. So if a NaN got in earlier and the map stores just that and one number, neither can be written until another key is put, since no comparison can tell which is the NaN.
- A scan or a listing whose low bound comes after its high bound yields nothing. The bounds follow the map's comparison.
- A cursor that has reached its end keeps returning none, until its snapshot, or either of a listing's two, is released. Then it's refused like any other.
- A listing is refused even if it has nothing to list. If both of its snapshots are at fault, it gives the first one's refusal.
- A negative limit for `prune` is the caller's bug, and panics.
- Room is counted before a batch prunes or deletes anything, and a put needs room even if its key is there. So a full map refuses puts until a batch of deletes or a call of `prune` frees some values.
- An edit needs room only if a snapshot sees the value, and is otherwise made even in a full map. Room is counted before it prunes.
- An edit that makes a version prunes as a batch of one change does. One that finds no key prunes nothing.
- A listing counts an edit as a put, even if the function changed nothing.
- The last version is 2^63 - 2. A batch after that panics, and so does an edit that would make a version, before it calls the function.
