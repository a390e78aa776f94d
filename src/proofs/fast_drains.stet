// Why going from one comma or line ending to the next finds the distance in each line.
part of fast_drains

proof fn lists_join(header: Header, a: [u8], b: [u8], first: [Int], second: [Int]) {
  require header.lists(a, first), header.lists(b, second), text_lines.are_whole(a)
  claim header.lists(a + b, first + second)

  text_lines.join(a, b)
}

spec fn is_special_at(text: [u8], at: Int) -> Bool { text.get(at) is some(',' | '"' | '\r' | '\n') }

spec fn is_plain(text: [u8], from: Int, to: Int) -> Bool {
  every at in from..to { not is_special_at(text, at) }
}

// Whether `marks` has a bit for each special byte of a block, from byte `from` of the text on.
spec fn are_marks(marks: u64, text: [u8], block: Int, from: Int) -> Bool {
  opaque

  every k in 0..block_bytes {
    has_bit(marks, k) == (block + k >= from and is_special_at(text, block + k))
  }
}

proof fn next_is_marked(marks: u64, text: [u8], block: Int, from: Int) {
  spec at = block + masks.first_set_bit(marks)

  require block <= from, are_marks(marks, text, block, from)

  claim is_plain(text, from, at)
  claim if marks != 0 {
    from <= at
      and is_special_at(text, at)
      and are_marks(masks.clear_first_set_bit(marks), text, block, at + 1)
  }
}

// How far a text has been read: the lines before `line_start`, and then `cells`, up to `start`.
spec data Progress {
  line_start: Int = 0,
  start: Int = 0,
  cells: List<List<u8>> = [],
  found: List<Int> = [],
}

spec fn Progress.is_right(self, text: [u8], header: Header) -> Bool {
  opaque

  has_distance = @cells.size > header.wanted
  0 <= @line_start <= @start <= text.size
    and text_lines.are_whole(text[..@line_start])
    and @found.size >= Int(has_distance)
    and header.lists(text[..@line_start], @found[..@found.size - Int(has_distance)])
    and (not has_distance
      or ordinary_rows.number(@cells[header.wanted], :distance_m) == @found.last())
    and (every at in @line_start..@start { text[at] is not '"' | '\r' | '\n' })
    and every end in @start..=text.size { @has_cells_of(text, end) }
}

// Whether `cells` would be the first cells of the line, if it stopped at `end`.
spec fn Progress.has_cells_of(self, text: [u8], end: Int) -> Bool {
  opaque

  0 <= @line_start <= @start <= end <= text.size
    and text[@line_start..end].parts(',') == @cells + text[@start..end].parts(',')
}

spec fn Progress.after_cell(self, text: [u8], end: Int, header: Header) -> Progress {
  require 0 <= @start <= end < text.size

  (cell, start) = (text[@start..end], end + 1 + Int(text[end] == '\r'))
  found = if @cells.size == header.wanted {
    @found + [ordinary_rows.number(cell, :distance_m) else 0]
  } else {
    @found
  }

  if text[end] == ',' {
    Progress { line_start: @line_start, start, cells: @cells + [cell], found }
  } else {
    Progress { line_start: start, start, found }
  }
}

proof fn cell_is_read(before: Progress, text: [u8], at: Int, header: Header) {
  require before.is_right(text, header),
    0 <= before.start <= at < text.size,
    is_plain(text, before.start, at)
  require text[at] is ',' | '\n' or (text[at] == '\r' and text.get(at + 1) == '\n')
  require before.cells.size != header.wanted
    or ordinary_rows.number(text[before.start..at], :distance_m) is not none
  require text[at] == ',' or before.cells.size + 1 == header.cells
  claim before.after_cell(text, at, header).is_right(text, header)

  after = before.after_cell(text, at, header)
  if text[at] == ',' {
    prove every end in after.start..=text.size { after.has_cells_of(text, end) }

    return
  }

  prove before.has_cells_of(text, at)
  (line, last) = (text[before.line_start..after.start], after.found.size - 1)
  text_lines.just_one(line, line.size - 1)
  lists_join(header, text[..before.line_start], line, after.found[..last], [after.found[last]])
}
