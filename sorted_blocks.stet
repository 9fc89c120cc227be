// A list that's sorted by key, and is cut into blocks so that adding an item moves few others.
//
// A SortedMap cuts a block when it's full, so its blocks show the order of the calls. Here a key's
// hash says whether it begins a block, so the same items always make the same value. The proof that
// the order of a style's prefixes makes no difference relies on that.

part block_proofs

import fnv

// It's a prime, so that all of a hash's bits count.
const mean_block_size = 127

pub trait Keyed { key(self) -> Str }

// Where an item is, until another is added.
pub data Slot { block: Size, offset: Size }

pub type SortedBlocks<T: Keyed + Owned + Equal> {
  blocks: List<List<T>>,
  // The key that begins each block after the first.
  dividers: List<Text>,
}
  claim @blocks.size == @dividers.size + 1, @dividers.strictly_sorted((a, b) => a < b)
  claim every block in @blocks { block.strictly_sorted(sorts_before) }
  claim every at, divider in @dividers {
    @blocks[at + 1].size > 0 and @blocks[at + 1][0].key() == divider
  }
  claim every at, block in @blocks {
    every item in block { belongs_in(at, item.key(), @dividers) }
  }

  // It's cut by hash: the dividers are just the keys that should begin a block.
  claim every divider in @dividers { begins_block(divider) }
  claim every block in @blocks {
    every item in block {
      not begins_block(item.key()) or any divider in @dividers { divider == item.key() }
    }
  }

pub fn SortedBlocks.new() -> SortedBlocks<T> {
  claim result.items().size == 0

  SortedBlocks { blocks: [[]], dividers: [] }
}

pub fn SortedBlocks.is_empty(self) -> Bool {
  claim if result { @items().size == 0 }

  @dividers.is_empty() and @blocks[0].is_empty()
}

pub fn SortedBlocks.at(self, slot: Slot) -> read T {
  claim @items().has(result)

  @blocks[slot.block][slot.offset]
}

pub fn SortedBlocks.get(self, key: Str) -> read T? {
  claim if result is some(found) { @items().has(found) and found.key() == key }
  claim every item in @items() {
    item.key() != key or (result is some(found) and found == item)
  }

  item = @at(try @find_last_up_to(key))
  proof keys_are_distinct(self)
  if item.key() == key { item } else { none }
}

// Finds the last item whose key doesn't sort after this one.
pub inline fn SortedBlocks.find_last_up_to(self, key: [u8]) -> Slot? {
  claim if result is some(last) { @has_slot(last) and @at(last).key().bytes <= key }
  claim every item in @items() {
    if item.key().bytes <= key { result is some(last) and item.key() <= @at(last).key() }
  }

  after = @slot_after(key)
  Slot { block: after.block, offset: try Size.of(after.offset - 1) }
}

pub fn SortedBlocks.add(edit self, take item: T) {
  proved require every other in @items() { other.key() != item.key() }
  claim every other: T {
    @items().has(other) == (other == old item or (old self).items().has(other))
  }

  Slot { block, offset } = @slot_after(item.key())
  if begins_block(item.key()) {
    @dividers.insert(block, item.key())
    var rest = @blocks[block].split_off(offset)
    rest.insert(0, item)
    @blocks.insert(block + 1, rest)
  } else {
    @blocks[block].insert(offset, item)
  }
}

// Returns the slot just after the last item whose key doesn't sort after this one, in that item's
// block. So the offset is 0 only if there's no such item.
inline fn SortedBlocks.slot_after(self, key: [u8]) -> Slot {
  claim result.block < @blocks.size, belongs_in(result.block, key, @dividers)
  claim result.offset <= @blocks[result.block].size
  claim every at, item in @blocks[result.block] {
    (item.key().bytes <= key) == (at < result.offset)
  }

  block = @dividers.partition_point(divider => divider.bytes <= key)
  Slot { block, offset: @blocks[block].partition_point(item => item.key().bytes <= key) }
}

fn begins_block(key: Str) -> Bool { fnv.hash_32(key) % mean_block_size == 0 }

pub spec fn SortedBlocks.items(self) -> [T] {
  claim every block in @blocks {
    every item in block { result.has(item) }
  }

  claim every item in result {
    any block in @blocks { block.has(item) }
  }

  @blocks.flat_map(block => block)
}

pub spec fn SortedBlocks.has_slot(self, slot: Slot) -> Bool {
  slot.block < @blocks.size and slot.offset < @blocks[slot.block].size
}

spec fn sorts_before<T: Keyed>(one: T, other: T) -> Bool { one.key() < other.key() }

spec fn belongs_in(block: Int, key: [u8], dividers: [Text]) -> Bool {
  every at, divider in dividers { (divider.bytes <= key) == (at < block) }
}
