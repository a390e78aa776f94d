// Turns the lines of a survey file into blocks of measurements.
import ./fast_rows
import ./rows { RowError }
import ./survey { Block, Measurement, block_rows }
import ./survey_text { spells }
import ./vector_rows { VectorReader }
import ./text_lines

pub data BadLine { number: Int, problem: RowError }

pub BadLine is Shown {
  fn text(self) -> Text { "line {@number}: {@problem}" }
}

// Numbers the line as if this many more came before it.
pub fn BadLine.after(self, lines: Int) -> BadLine { BadLine { ..self, number: lines + @number } }

// `block` is in a box so that it starts on a cache line. `text` is all that has been read, and
// `taken` is the rows of all the blocks so far.
pub type Parser {
  vectors: Box<VectorReader>,
  pub readonly block: Box<Block> = Box.of(Block {}),
  pub readonly line_count: Int,
  pub readonly text: ProofOnly<List<u8>> = proof_only([]),
  pub readonly taken: ProofOnly<List<Measurement>> = proof_only([]),
}
  claim spells(@text, @taken)

// `lines_before` is how many lines come before the first that it will read.
pub fn Parser.new(lines_before: Int) -> Parser {
  Parser { vectors: Box.of(VectorReader()), line_count: lines_before }
}

// Reads the first lines of `text[..size]` into `block`, and returns their size in bytes. The fast
// paths load more than a line at a time, so it helps them if `text` goes on past `size`.
pub fn Parser.read_block(edit self, text: [u8], size: Size) -> Size {
  proved require text_lines.are_whole(@text), 0 < size <= text.size
  claim if succeeds {
    result <= size and @text == old @text + text[..result] and @taken == old @taken + @block.rows()
  }

  claim if succeeds { result == size or text_lines.are_whole(@text) }

  @block.size = 0
  read = @fill_block(text, size)
  @line_count += @block.size
  proof survey_text.join(@text, text[..read], @taken, @block.rows())
  @text = proof_only(@text + text[..read])
  @taken = proof_only(@taken + @block.rows())
  read
}

// The vector path looks far ahead before it takes a row, so once it has stopped, it isn't tried
// again until the next block.
fn Parser.fill_block(edit self, text: [u8], size: Size) -> Size {
  proved require size <= text.size
  claim @text == old @text and @taken == old @taken
  claim if succeeds { is_read_to(result, text, size, @block.rows()) }

  var at = @vectors.read(text, size, edit @block)
  while at < size {
    invariant is_read_to(at, text, size, @block.rows())

    spec before = @block.rows()
    start = at + fast_rows.read(text[at..], size - at, edit @block)
    spec fast = @block.rows()
    proof {
      // The fast path's rows follow on from those that were read before.
      survey_text.read_on(text, at, start, before, fast[before.size..])
    }

    if start == size or @block.size == block_rows { return start }

    // This is the line that the fast paths stopped at.
    end = start + text[start..size].find_or_end('\n')
    @read_plainly(text[start..end].trim())
    at = min(end + 1, size)
    proof {
      prove survey_text.filled_lines(text[start..at]) == survey_text.unless_blank(text[start..end])
      survey_text.read_on(text, start, at, fast, @block.rows()[fast.size..])
    }
  }

  at
}

spec fn is_read_to(at: Int, text: [u8], size: Int, taken: [Measurement]) -> Bool {
  0 <= at <= size <= text.size
    and spells(text[..at], taken)
    and (at == size or text_lines.are_whole(text[..at]))
}

fn Parser.read_plainly(edit self, line: [u8]) {
  claim @text == old @text and @taken == old @taken
  claim if survey_text.is_blank(line) {
    @block.rows() == (old @block).rows()
  } else if succeeds {
    @block.rows().last() is some(row)
      and @block.rows() == (old @block).rows() + [row]
      and survey_text.reads_as(line, row)
  }

  if rows.is_blank(line) {
    @line_count += 1
  } else {
    number = @line_count + @block.size + 1
    @block.push(rows.read(line) catch problem { fail BadLine { number, problem } })
  }
}
