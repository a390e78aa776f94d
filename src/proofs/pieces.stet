// Why a file's pieces have each of its lines once.
part of pieces

// Whether the pieces follow each other from `start` to `end`, and only meet just past an LF.
spec fn cover(pieces: [Piece], contents: [u8], start: Int, end: Int) -> Bool {
  decreases pieces.size
  claim if result { start <= end }

  last = pieces.last() else return start == end
  last.from < last.to
    and last.to == end
    and (last.from == start or contents.get(last.from - 1) == '\n')
    and cover(pieces[..pieces.size - 1], contents, start, last.from)
}

proof fn have_each_line(pieces: [Piece], contents: [u8], start: Int, end: Int) {
  spec texts = pieces.map(piece => piece.text(contents))

  require cover(pieces, contents, start, end), 0 <= start, end <= contents.size
  decreases pieces.size

  claim text_lines.joined(texts) == contents[start..end]

  if pieces.last() is some(last) {
    have_each_line(pieces[..pieces.size - 1], contents, start, last.from)
  }
}
