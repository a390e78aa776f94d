import system { FakeDisk }

with Fs, Disk, FileInfo, FileControl = FakeDisk.new()

// Returns whether the fast path took the text. If it did, the plain reader has to agree.
fn is_taken(text: [u8]) -> Bool {
  Fs.files["drains"] = copy text
  found = read("drains", Sizes { chunk_bytes: 100, least_piece_bytes: 150 }) else return false
  expect text.utf8() is some(valid) and found == place_lists.read_drains(valid)
  true
}

test is_taken {
  "distance_m\n"                                  => true
  "distance_m\n0\n12.5\n4265000.25\n7"            => true
  "\u{feff}distance_m,kind\r\n1.25,dip\r\n2,\r\n" => true
  "kind,distance_m,by\nwater bar,3.5,Zoë\n"       => true
  "distance_m\n1.255\n"                           => false
  "distance_m\n-1\n"                              => false
  "distance_m,kind\n1,\"a\n2,b\"\n"               => false
  "distance_m,kind\n1\n"                          => false
  "distance_m,distance_m\n1,2\n"                  => false
}

test "agrees with the plain reader after any one character is changed, added or removed" {
  text = each("distance_m\n1.5\n22.75\n", "a,distance_m,b\r\nx,10.25,y\r\n,3,\r\nz,4,w")
  for at in 0..text.size {
    _ = is_taken(text[..at] + text[at + 1..])
    for added in [
      "0",
      ".",
      ",",
      "\"",
      "\r",
      "\n",
      " ",
      "\t",
      "-",
      "+",
      "e",
      "_",
      "\u{0}",
      "\u{feff}",
    ] {
      _ = is_taken(text[..at] + added + text[at + 1..])
      _ = is_taken(text[..at] + added + text[at..])
    }
  }
}

const headings = ["distance_m", " distance_m", "distance_m\t", "\u{feff}distance_m", "kind", ""]

test "agrees with the plain reader whatever the columns are called" {
  header = [each(headings), each(headings), each(headings)].join(",")
  for rest in ["", "\r", "\n", "\n1,2,3\n", "\r\n1,2,3\r\n"] { _ = is_taken(header + rest) }
}

test "takes ordinary files of any length" (drains: List<u32>, ends_with_cr: Bool) {
  ending = if ends_with_cr { "\r\n" } else { "\n" }
  lines = drains.map(place => "dip,{meters(place).without_trailing_zeros()}{ending}")
  expect is_taken("kind,distance_m{ending}" + lines.join(""))
}

test "leaves a file that's missing, or isn't UTF-8, to the plain reader" {
  expect read("lost") is none
  expect not is_taken(concat(["distance_m,kind\n1,", [0xff], "\n"]))
  expect not is_taken("distance_m\n1\r")
}
