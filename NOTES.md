# Notes

## Rules that must always hold
1. A lookup in my snapshot, or a cursor on it, gives exactly what a copy taken at that snapshot would, and my listing depends only on its bounds and its two versions. That's so whatever is written, edited or pruned, and whichever other snapshots are taken or released, before I start or between my steps. Pruning never changes the present either.
2. I see all of a batch or none of it, and each batch makes exactly one new version.
3. Once I release a snapshot, reading it is refused for good, and everyone else's snapshots stay as they were.
4. If I take a copy of a listing's first snapshot, put each listed "after" and delete each listed key that has none, I get exactly its second snapshot, within my range. No key that was left alone is listed.
5. An edit that makes a version calls my function exactly once. The key then has just what my function made of its value, and every other key is as it was. Any other edit never calls it, and changes nothing.
6. While my map has two or more keys, a batch or an edit that names a key which is equal to every key changes nothing.
7. Once pruning has caught up, the map keeps nothing that neither the present nor a snapshot can see, not even for listings. So with a fixed number of keys and snapshots, memory doesn't grow with the number of batches or edits.
8. However many old versions are kept, finding a key takes expected logarithmic time, and under a total order the check for rule 6 takes constant time.
9. A listing pays expected logarithmic time to start, and for each value that was put, edited, overwritten or deleted since its older snapshot. It doesn't pay for the keys that nobody has written since then.
10. A run of edits takes time for finding the key, for my function and for freeing the old values that it prunes, however large the edited value is. Rule 1 comes first, so an edit of a value that a snapshot sees has to copy it, once.

## Other rules that a user would notice
- An empty batch makes a version too, and deleting a key that isn't there is no error.
- When a put's key compares equal to a stored one but is spelled differently, the new version has the put's spelling.
- Under `natural_order`, looking up, editing or deleting a NaN finds nothing, and as the bound of a scan or a listing it comes before every number.
- If a NaN that's equal to every key got in earlier, and the map stores just that and one number, neither can be written until another key is put, since no comparison can tell which is the NaN.
- A scan or a listing whose low bound comes after its high bound yields nothing. The bounds follow the map's comparison.
- A cursor that has reached its end keeps returning none, until its snapshot, or either of a listing's two, is released. Then it's refused like any other.
- A listing is refused even if it has nothing to list. If both of its snapshots are at fault, it gives the first one's refusal.
- Room is counted before a batch or an edit prunes or deletes anything, and a put needs room even if its key is there. So a full map refuses puts until a batch of deletes or a call of `prune` frees some values.
- The last version is 2^63 - 2. An edit that would make a later one panics before it calls the function.
