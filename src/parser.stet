// Turns the lines of a survey file into blocks of measurements.
import ./fast_rows
import ./rows { RowError }
import ./survey { Block, block_rows }
import ./vector_rows { VectorReader }

pub data BadLine { number: Int, problem: RowError }

pub BadLine is Shown {
  fn text(self) -> Text { "line {@number}: {@problem}" }
}

// `other_lines` counts the lines so far that aren't in `block`. A box starts on a cache line.
pub type Parser {
  vectors: Box<VectorReader>,
  block: Box<Block> = Box.of(Block {}),
  other_lines: Int,
}

// `lines_before` is how many lines come before the first that it will read.
pub fn Parser.new(lines_before: Int) -> Parser {
  Parser { vectors: Box.of(VectorReader()), other_lines: lines_before }
}

pub fn Parser.line_count(self) -> Int { @other_lines + @block.size }

// Reads the lines in `text[..size]`, and passes them on in blocks. The fast paths load
// more than a line at a time, so it helps them if `text` goes on past them.
pub fn Parser.read(edit self, text: [u8], size: Size, add: fn(Block)) {
  var at: Size = 0
  while at < size {
    if @block.size == 0 { at += @vectors.read(text[at..], size - at, edit @block) }
    at += fast_rows.read(text[at..], size - at, edit @block)
    if @block.size == block_rows {
      @flush(add)
    } else if at < size {
      // This is the line that the fast path stopped at.
      end = at + text[at..size].find_or_end('\n')
      @read_plainly(text[at..end].trim())
      at = end + 1
    }
  }

  @flush(add)
}

fn Parser.read_plainly(edit self, line: [u8]) {
  if line.is_empty() {
    @other_lines += 1
  } else {
    @block.push(rows.read(line) catch problem {
      fail BadLine { number: @line_count() + 1, problem }
    })
  }
}

fn Parser.flush(edit self, add: fn(Block)) {
  if @block.size > 0 { add(@block) }
  @other_lines += @block.size
  @block.size = 0
}
