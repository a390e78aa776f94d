// What the lines of a text are, for proofs. None of this is compiled.

// Each is without its LF, which the last needn't have.
pub spec fn of(text: [u8]) -> [List<u8>] {
  decreases text.size

  if text.size == 0 { return [] }
  end = text.find_or_end('\n')
  [text[..end]] + of(text[min(end + 1, text.size)..])
}

pub spec fn are_whole(text: [u8]) -> Bool { text.size == 0 or text[text.size - 1] == '\n' }

// Some texts, one after another. There's none if two of them meet in the middle of a line.
pub spec fn joined(texts: [List<u8>]) -> [u8]? {
  decreases texts.size

  last = texts.last() else return []
  earlier = try joined(texts[..texts.size - 1])
  if are_whole(earlier) { earlier + last } else { none }
}

pub proof fn join(a: [u8], b: [u8]) {
  require are_whole(a) or b.size == 0
  decreases a.size
  claim of(a + b) == of(a) + of(b)

  if a.size == 0 or b.size == 0 { return }
  end = a.find_or_end('\n')
  join(a[end + 1..], b)
}

pub proof fn just_one(text: [u8], end: Int) {
  require text.size > 0, end == text.size or (end == text.size - 1 and text[end] == '\n')
  require every i in 0..end { text[i] != '\n' }
  claim of(text) == [text[..end]]
}

pub proof fn ending_is_optional(text: [u8]) {
  decreases text.size
  claim if not are_whole(text) { of(text + ['\n']) == of(text) }

  if are_whole(text) { return }
  end = text.find_or_end('\n')
  prove (text + ['\n']).find_or_end('\n') == end
  if end < text.size { ending_is_optional(text[end + 1..]) }
}
