import system { FakeStdin }

// What input is made of. A page of letters puts whatever follows near the end of a read.
table Piece | bytes: Str {
  reading   | "7,42000"
  newline   | "\n"
  carriage  | "\r"
  mark      | "\u{feff}"
  page      | "a".repeat(4095)
}

test "reading a page at a time gives the same lines as the library does" {
  pieces = List.filled_by(each(0..=4), _ => each(Piece.all))
  input = pieces.map(piece => piece.bytes).join("")
  var expected = List<List<u8>>(), lines = List<List<u8>>()
  with Stdin = FakeStdin.new(input) { io.each_stdin_line(line => expected.push(line)) }
  with Stdin = FakeStdin.new(input) { each_input_line(line => lines.push(line)) }
  expect lines == expected
}
