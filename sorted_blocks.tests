import random

data Word { text: Text }

Word is Keyed {
  fn key(self) -> Str { @text }
}

fn list_of(words: [Text]) -> SortedBlocks<Word> {
  var list = SortedBlocks<Word>.new()
  for text in words { list.add(Word { text }) }
  list
}

// Returns enough words for several blocks, many of which begin each other.
fn shuffled_words(seed: u64) -> List<Text> {
  var rng = random.new(seed), words = List.filled_by(1000, n => n.to_radix(3, 1)) + [""]
  rng.shuffle(edit words)
  words
}

test "a search finds what it would in one sorted list" (seed: u64) {
  words = shuffled_words(seed)
  added = words[..each(0, 1, 700)]
  (list, model) = (list_of(added), added.sorted())
  expect list.is_empty() == model.is_empty()
  for word in words {
    last = model.get(model.partition_point(other => other <= word) - 1)
    expect list.find_last_up_to(word).map(slot => list.at(slot).text) == last
    expect list.get(word)?.text == if last == word { last } else { none }
  }
}

test "the same words make the same blocks in any order" (seed: u64) {
  words = shuffled_words(seed)
  list = list_of(words)
  expect list.blocks.size > 3
  expect list == list_of(words.sorted()) and list == list_of(words.sorted().reversed())
}
