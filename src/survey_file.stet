// Reads a survey file, in batches of lines that are parsed on all cores.
import cores
import io
import streams
import system
import ./fast_rows
import ./rows { RowError }
import ./survey { Block, block_rows }

pub data BadLine { number: Int, problem: RowError }

pub BadLine is Shown {
  fn text(self) -> Text { "line {@number}: {@problem}" }
}

data Batch { first_line: Int, text: List<u8> }

fn Batch.parse(self) -> List<Block> {
  var blocks = List<Block>(), at: Size = 0, next_line = @first_line
  while at < @text.size {
    var block = Block {}, blank_lines = 0
    while at < @text.size {
      at += fast_rows.read(@text[at..], edit block)
      if block.size == block_rows { break }

      // This is the line that the fast path stopped at.
      end = at + @text[at..].find_or_end('\n')
      line = @text[at..end].trim()
      if line.is_empty() {
        blank_lines += 1
      } else {
        number = next_line + block.size + blank_lines
        block.push(rows.read(line) catch problem { fail BadLine { number, problem } })
      }

      at = end + 1
    }

    next_line += block.size + blank_lines
    blocks.push(block)
  }

  blocks
}

// The part of the file that follows its header.
type Body { file: io.Reader, lines: streams.LineReader }

fn Body.next(edit self) -> Batch? {
  first_line = @lines.number + 2
  if not @lines.next(() => @file.next()) { return none }
  Batch { first_line, text: @lines.take_line_with_ending() }
}

pub fn read(take file: io.Reader) -> List<Block> {
  header = file.read_line() else fail BadLine { number: 1, problem: :bad_header }
  rows.check_header(header) catch problem { fail BadLine { number: 1, problem } }
  (blocks, _) = cores.fold_stream(
    Body { file, lines: streams.LineReader.new_batching(system.no_limit) },
    Body.next,
    :in_order,
    List<Block>(),
    batch => batch.parse(),
    (edit all, take more) => all.append(more),
  )

  blocks
}
