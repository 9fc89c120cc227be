// Proves that a style keeps no trace of the order of its prefixes, and why the search misses none.

part of styles

pub proof fn order_leaves_no_trace(one: Style, other: Style) {
  require one.has_same_settings(other)
  claim identical(one, other)

  sorted_blocks.order_leaves_no_trace(one.by_namespace, other.by_namespace)
  sorted_blocks.order_leaves_no_trace(one.taken_names, other.taken_names)
}

proof fn starts_sort_first(prefixes: [Prefix], text: [u8]) {
  claim every prefix in prefixes {
    if prefix.namespace.bytes.is_prefix_of(text) { prefix.namespace.bytes <= text }
  }
}

// Whatever namespace begins the text also begins the last one that doesn't sort after the text.
proof fn last_has_every_start(prefixes: [Prefix], text: [u8], last: [u8]) {
  require last <= text
  require every prefix in prefixes {
    text < prefix.namespace.bytes or prefix.namespace.bytes <= last
  }

  claim every prefix in prefixes {
    if prefix.namespace.bytes.is_prefix_of(text) { prefix.namespace.bytes.is_prefix_of(last) }
  }
}
