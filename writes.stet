// The steps by which a batch or an edit makes a new version. Each one leaves a valid map.

part of mvmap

// A write leaves at most one old revision behind, so pruning at this pace gains on the writes.
const pruning_per_write = 2

// Moves the present to a new version, which reads like the last one until it's written to.
fn VersionedMap.start_version(edit self) {
  claim @version == old @version + 1 and @is_present_unpinned()
  claim identical(@revisions, old @revisions) and identical(@pins, old @pins)
  claim if @is_ordered() { @has_same_entries(@version, old self, old @version) }
  claim if @is_ordered() { @has_same_puts(@version, old self, old @version) }

  if @version + 1 == open_end { out_of_versions() }
  @version += 1
  proof same_revisions_give_same_entries(self, @version, old self, old @version)
}

fn out_of_versions() -> never { panic("the map has run out of versions") }

// Does the pruning that some writes owe. Each change in a batch is one write, and so is an edit.
fn VersionedMap.prune_for_writes(edit self, count: Size) {
  claim @keeps_pinned_versions(old self) and @keeps_version(old self, @version)
  claim @revisions.size <= old @revisions.size
  claim if @is_ordered() { @has_same_entries(@version, old self, @version) }
  claim if @is_ordered() { @has_same_puts(@version, old self, @version) }

  @prune(pruning_per_write * count)
  proof same_revisions_give_same_entries(self, @version, old self, @version)
}

fn VersionedMap.put(edit self, take key: K, take value: V) {
  proved require @is_present_unpinned() and @revisions.size < @capacity
  claim @revisions.size <= old @revisions.size + 1
  claim @keeps_pinned_versions(old self)
  claim if @is_ordered() { @wrote_only(old self, old key, (old key, old value)) }

  gap = @find_gap(@version, key)
  if @revision_after(gap, @version, key) is some(id) and not @retire(gap, id) {
    @redate(gap, id)
    @overwrite(id, key, value)
  } else {
    _ = @insert(gap, key, value)
  }
}

fn VersionedMap.delete(edit self, key: K) {
  proved require @is_present_unpinned()
  claim @keeps_pinned_versions(old self)
  claim if @is_ordered() { @wrote_only(old self, key, none) }

  gap = @find_gap(@version, key)
  id = @revision_after(gap, @version, key) else return
  if not @retire(gap, id) { @discard(id) }
}

// If a snapshot sees a present revision, this ends its lifetime before the new version and has that
// snapshot hold it. Otherwise it changes nothing, and returns false.
fn VersionedMap.retire(edit self, gap: Gap, id: NodeId) -> Bool {
  proved require @is_present_unpinned() and @sees(@version, id)
  proved require @revisions.is_gap(gap) and @revisions.following(gap) == id
  claim @keeps_pinned_versions(old self)
  claim result or (@is_only_in_present(id) and identical(@revisions, old @revisions))
  claim result == not (old self).is_only_in_present(id)
  claim @revisions.size == old @revisions.size and @has_same_contents(old self, id, id)
  claim @revisions.is_gap(gap)
  claim every key: K {
    if (old self).is_gap_for(gap, @version, key) { @is_gap_for(gap, @version, key) }
  }

  claim if result and @is_ordered() { @wrote_only(old self, (old self).key_at(id), none) } by {
    ending_a_revision_deletes_its_key(self, old self, id)
  }

  lifetime = Lifetime { first: @revisions.item(id).lifetime.first, end: @version }
  if not @pins.hold(id, lifetime) { return false }
  @revisions.item(id).lifetime = lifetime
  @revisions.touch(gap, @version)
  @size -= 1
  @present = proof_only(@present.without(id))
  true
}

// Adds a revision of a key that the present doesn't have, and returns its node.
fn VersionedMap.insert(edit self, gap: Gap, take key: K, take value: V) -> NodeId {
  proved require @is_present_unpinned() and @revisions.is_gap(gap) and @revisions.size < @capacity
  proved require if @is_ordered() {
    @is_gap_for(gap, @version, key) and @entry_in(@version, key) is none
  }

  claim @revisions.size == old @revisions.size + 1
  claim @keeps_pinned_versions(old self)
  claim @revisions.stored(result) is some(revision)
    and identical(revision.key, old key)
    and identical(revision.value, old value)
    and revision.lifetime == Lifetime { first: @version, end: open_end }
  claim if @is_ordered() { @wrote_only(old self, old key, (old key, old value)) } by {
    keys_are_unique(old self, @version)
  }

  lifetime = Lifetime { first: @version, end: open_end }
  id = @revisions.insert(gap, Revision { key, value, lifetime }, now: @version)

  proof pigeonhole_in_range(@present.keys(), each => Int(each), 0, 1 << 32)
  @size += 1
  @present = proof_only(@present.with_key(id))
  id
}

// Has a present revision that no snapshot sees begin in the new version.
fn VersionedMap.redate(edit self, gap: Gap, id: NodeId) {
  proved require @is_present_unpinned() and @is_only_in_present(id)
  proved require @revisions.is_gap(gap) and @revisions.following(gap) == id
  claim @revisions.size == old @revisions.size
  claim @keeps_pinned_versions(old self) and @is_new(id) and @has_same_contents(old self, id, id)
  claim if @is_ordered() { @wrote_only(old self, @key_at(id), @entry_at(id)) } by {
    keys_are_unique(self, @version)
    keys_are_unique(old self, @version)
  }

  @revisions.item(id).lifetime.first = @version
  @revisions.touch(gap, @version)
}

// Gives a put's spelling and value to a revision that began in the new version.
fn VersionedMap.overwrite(edit self, id: NodeId, take key: K, take value: V) {
  proved require @is_present_unpinned() and @is_new(id) and @order.of(@key_at(id), key) == 0
  claim @revisions.size == old @revisions.size
  claim @keeps_pinned_versions(old self)
  claim if @is_ordered() { @wrote_only(old self, old key, (old key, old value)) } by {
    keys_are_unique(self, @version)
    keys_are_unique(old self, @version)
  }

  edit revision = @revisions.item(id)
  revision.key = key
  revision.value = value
}

// Frees a present revision that no snapshot sees.
fn VersionedMap.discard(edit self, id: NodeId) {
  proved require @is_only_in_present(id)
  claim @keeps_pinned_versions(old self)
  claim if @is_ordered() { @wrote_only(old self, (old self).key_at(id), none) } by {
    keys_are_unique(self, @version)
  }

  prove @present.without(id).size() == @size - 1
  @revisions.remove(id)
  @size -= 1
  @present = proof_only(@present.without(id))
}
