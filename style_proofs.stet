// Proves that a style keeps no trace of the order of its prefixes, and why the search misses none.

part of styles

pub proof fn order_leaves_no_trace(one: Style, other: Style) {
  require one.has_same_settings(other)
  claim identical(one, other)

  same_members_sorted(one.by_namespace, other.by_namespace, sorts_before)
  same_members_sorted(one.names, other.names, (a, b) => a < b)
}

// Whatever namespace begins the text also begins the last one that doesn't sort after the text.
proof fn last_has_every_start(prefixes: [Prefix], text: [u8], last: Int) {
  require -1 <= last < prefixes.size
  require last < 0 or prefixes[last].namespace.bytes <= text
  require last + 1 == prefixes.size or text < prefixes[last + 1].namespace.bytes
  claim if prefixes.strictly_sorted(sorts_before) {
    every prefix in prefixes {
      if prefix.namespace.bytes.is_prefix_of(text) {
        last >= 0 and prefix.namespace.bytes.is_prefix_of(prefixes[last].namespace.bytes)
      }
    }
  }
}
