// Numbers distinct keys, each of which is a few words. It's a Set<List<u32>> without the lists, and
// it looks up many keys at once, so that their waits for memory overlap.

pub type Id = u32

// Keys, one after another.
pub type Keys { words: List<u32>, starts: List<u32> }

pub fn Keys.new() -> Keys { Keys { words: [], starts: [0] } }
pub inline fn Keys.count(self) -> Size { @starts.size - 1 }
pub inline fn Keys.at(self, id: Size) -> edit [u32] { @words[@starts[id]..@starts[id + 1]] }

// Adds a word to the key that's being built.
pub inline fn Keys.push(edit self, word: u32) { @words.push(word) }
pub inline fn Keys.unfinished(self) -> edit [u32] { @words[@starts[@starts.size - 1]..] }
pub inline fn Keys.end_key(edit self) { @starts.push(u32(@words.size)) }

pub inline fn Keys.add(edit self, key: [u32]) {
  for word in key { @push(word) }
  @end_key()
}

pub fn Keys.clear(edit self) {
  @words.clear()
  @starts.truncate(1)
}

// The number of slots is a power of two. A slot is 0 if it's free. Otherwise its low bits are one
// more than an id, and those that no id needs are its key's hash's.
pub type Interner { pub readonly keys: Keys, slots: List<u32> }

// What's found for a key that isn't there.
pub const missing: Id = u32.max_value()

pub fn Interner.new() -> Interner { Interner { keys: Keys.new(), slots: List.filled(64, 0) } }
pub fn Interner.into_keys(take self) -> Keys { take @keys }

inline fn hash_of(key: [u32]) -> u32 {
  var hash = u64(key.size)
  for word in key {
    hash = (hash.rotate_left(29) ^ word) *% 0x9e37_79b9_7f4a_7c15
  }

  u32(hash >> 32)
}

inline fn is_same(a: [u32], b: [u32]) -> Bool {
  if a.size != b.size { return false }
  for at, word in a {
    if word != b[at] { return false }
  }

  true
}

// Returns the first slot of this hash's that's free, or has an id that's accepted.
inline fn Interner.probe(self, hash: u32, accepts: fn(Id) -> Bool) -> Size {
  mask = u32(@slots.size - 1)
  var at = hash & mask
  while @slots[at] != 0 and not ((@slots[at] ^ hash) <= mask and accepts(@id_in(at))) {
    at = (at + 1) & mask
  }

  at
}

// A free slot has `missing`.
inline fn Interner.id_in(self, slot: Size) -> Id { (@slots[slot] & u32(@slots.size - 1)) -% 1 }

// Replaces `ids` with the id of each key.
pub fn Interner.find_all(self, wanted: Keys, edit ids: List<Id>) {
  ids.clear()
  for at in 0..wanted.count() {
    hash = hash_of(wanted.at(at))
    @slots.prefetch(hash & u32(@slots.size - 1))
    ids.push(hash)
  }

  // The first id with the right hash is nearly always the key's.
  for edit id in ids {
    id = @id_in(@probe(id, _ => true))
    @keys.starts.prefetch(id)
  }

  for id in ids {
    if id != missing { @keys.words.prefetch(@keys.starts[id]) }
  }

  for at, edit id in ids {
    key = wanted.at(at)
    if id != missing and not is_same(@keys.at(id), key) {
      id = @id_in(@probe(hash_of(key), other => is_same(@keys.at(other), key)))
    }
  }
}

// Adds the keys in this range that aren't there, and pushes the id of each.
pub fn Interner.add_all(edit self, keys: Keys, start: Size, end: Size, edit ids: List<Id>) {
  while 4 * (@keys.count() + end - start) >= 3 * @slots.size { @grow() }

  mask = u32(@slots.size - 1)
  first = ids.size
  for at in start..end {
    hash = hash_of(keys.at(at))
    @slots.prefetch(hash & mask)
    ids.push(hash)
  }

  for at, edit id in ids[first..] {
    (hash, key) = (id, keys.at(start + at))
    slot = @probe(hash, other => is_same(@keys.at(other), key))
    if @slots[slot] == 0 {
      @keys.add(key)
      @slots[slot] = (hash & ~mask) | u32(@keys.count())
    }

    id = @id_in(slot)
  }
}

fn Interner.grow(edit self) {
  size = 2 * @slots.size
  @slots = []
  @slots = List.filled(size, 0)
  mask = u32(size - 1)
  var hashes = [u32(0); 64]
  for first in 0..@keys.count() by hashes.size {
    count = min(hashes.size, @keys.count() - first)
    for at in 0..count {
      hashes[at] = hash_of(@keys.at(first + at))
      @slots.prefetch(hashes[at] & mask)
    }

    for at in 0..count {
      @slots[@probe(hashes[at], _ => false)] = (hashes[at] & ~mask) | u32(first + at + 1)
    }
  }
}
