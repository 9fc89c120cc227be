// Proves that the same items make the same blocks, in whatever order they were added.

part of sorted_blocks

pub proof fn keys_are_distinct<T: Keyed + Owned + Equal>(list: SortedBlocks<T>) {
  claim every one in list.items() {
    every other in list.items() { one.key() != other.key() or one == other }
  }
}

pub proof fn order_leaves_no_trace<T: Keyed + Owned + Equal>(
  one: SortedBlocks<T>,
  other: SortedBlocks<T>,
) {
  require every item: T { one.items().has(item) == other.items().has(item) }
  claim identical(one, other)

  same_members_sorted(one.dividers, other.dividers, (a, b) => a < b)
  prove every at, block in one.blocks { identical(block, other.blocks[at]) } by {
    block_is_shared(one, other, at)
    block_is_shared(other, one, at)
    same_members_sorted(block, other.blocks[at], sorts_before)
  }
}

proof fn block_is_shared<T: Keyed + Owned + Equal>(
  one: SortedBlocks<T>,
  other: SortedBlocks<T>,
  at: Int,
) {
  require one.dividers == other.dividers, 0 <= at < one.blocks.size
  require every item in one.items() { other.items().has(item) }
  claim every item in one.blocks[at] { other.blocks[at].has(item) }
}
