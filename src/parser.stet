// Turns the lines of a survey file into blocks of measurements.
import ./fast_rows
import ./rows { RowError }
import ./survey { Block, block_rows }
import ./vector_rows { VectorReader }

pub data BadLine { number: Int, problem: RowError }

pub BadLine is Shown {
  fn text(self) -> Text { "line {@number}: {@problem}" }
}

// `line_count` leaves out the rows in `block`. That's in a box so that it starts on a cache line.
pub type Parser {
  vectors: Box<VectorReader>,
  block: Box<Block> = Box.of(Block {}),
  pub readonly line_count: Int,
}

// `lines_before` is how many lines come before the first that it will read.
pub fn Parser.new(lines_before: Int) -> Parser {
  Parser { vectors: Box.of(VectorReader()), line_count: lines_before }
}

// Reads the lines in `text[..size]`, and passes them on in blocks. The fast paths load more than a
// line at a time, so it helps them if `text` goes on past that.
pub fn Parser.read(edit self, text: [u8], size: Size, add: fn(Block)) {
  var at: Size = 0
  while at < size {
    at += @fill_block(text[at..], size - at)
    add(@block)
    @line_count += @block.size
    @block.size = 0
  }
}

// Returns how many bytes it read. The vector path looks far ahead before it takes a row, so once it
// has stopped, it isn't tried again until the next block.
fn Parser.fill_block(edit self, text: [u8], size: Size) -> Size {
  var at = @vectors.read(text, size, edit @block)
  while at < size {
    at += fast_rows.read(text[at..], size - at, edit @block)
    if at == size or @block.size == block_rows { break }

    // This is the line that the fast paths stopped at.
    end = at + text[at..size].find_or_end('\n')
    @read_plainly(text[at..end].trim())
    at = end + 1
  }

  at
}

fn Parser.read_plainly(edit self, line: [u8]) {
  if line.is_empty() {
    @line_count += 1
  } else {
    number = @line_count + @block.size + 1
    @block.push(rows.read(line) catch problem { fail BadLine { number, problem } })
  }
}
