import ./place_lists { read_drains }

test "an open quote is found wherever it falls in a block" {
  start = "distance_m,kind\n1,\"{"x".repeat(each(0..3 * block_bytes))}"
  expect read_drains(start + "\"\n2,\"\"\n") == [100, 200]
  expect read_drains(start + "\n2,\"\n") fails csv.ParseError { line: 2, kind: :unclosed_quote }
}
