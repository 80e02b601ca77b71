test "what was read ahead starts at the first unhandled line" {
  var unhandled = Unhandled.new(is_writer: false)
  unhandled.add("one\ntw")
  unhandled.add("o\nthree\nfour\n")
  _ = unhandled.complete_lines("1\n")
  expect unhandled.read_ahead(unread_count: 7) == "two\nthre".bytes
  expect unhandled.size() == 15
}

test "a last line with no newline is handled once its output line has come" {
  var unhandled = Unhandled.new(is_writer: false)
  unhandled.add("a\nbc")
  _ = unhandled.complete_lines("A\nBC\n")
  expect unhandled.read_ahead(unread_count: 0) == "".bytes
}

test "output comes out in whole lines, each of which handles a line of input" {
  var unhandled = Unhandled.new(is_writer: false)
  unhandled.add("a\nb\nc\n")
  expect unhandled.complete_lines("A").is_empty()
  expect unhandled.complete_lines("A\n\nC") == "AA\n\n".bytes
  expect unhandled.unfinished == "C".bytes and unhandled.read_ahead(0) == "c\n".bytes
}

table Symbol | byte: u8 {
  letter     | 'x'
  newline    | '\n'
}

type LineCount = Int where 0 <= it <= 3
type Event = sent(List<Symbol>) | handled(LineCount)

// Returns where the line with this index starts, or the size if it hasn't started.
fn start_of_line(bytes: [u8], index: Int) -> Size {
  var seen = 0
  for at, byte in bytes {
    if seen == index { return at }
    if byte == '\n' { seen += 1 }
  }

  bytes.size
}

test "however lines are split and answered, just the unhandled ones that were read are ahead" (
  events: List<Event>,
) {
  var unhandled = Unhandled.new(is_writer: false), sent = List<u8>(), handled_count = 0
  for event in events {
    match event {
      :sent(symbols) => {
        bytes = symbols.map(symbol => symbol.byte)
        unhandled.add(bytes)
        sent.extend(bytes)
      }
      :handled(count) => {
        _ = unhandled.complete_lines("\n".repeat(count))
        handled_count += count
      }
    }
  }

  for read_count in 0..=sent.size {
    start = min(start_of_line(sent, handled_count), read_count)
    expect unhandled.read_ahead(sent.size - read_count) == sent[start..read_count]
  }
}

test "unhandled input and unfinished output may come to 16 MiB together" {
  var unhandled = Unhandled.new(is_writer: false)
  unhandled.add(List.filled(10 << 20, u8(0)))
  _ = unhandled.complete_lines(List.filled(6 << 20, u8(0)))
  expect not unhandled.is_too_large()

  _ = unhandled.complete_lines("x")
  expect unhandled.is_too_large()
}

test "the writer's unhandled line is the one that it stopped reading in" (
  pieces: List<List<Symbol>>,
) {
  var unhandled = Unhandled.new(is_writer: true), sent = List<u8>()
  for symbols in pieces {
    bytes = symbols.map(symbol => symbol.byte)
    unhandled.add(bytes)
    sent.extend(bytes)
  }

  for read_count in 0..=sent.size {
    start = start_of_line(sent, sent[..read_count].count(byte => byte == '\n'))
    expect unhandled.read_ahead(sent.size - read_count) == sent[start..read_count]
  }

  expect unhandled.read_ahead(0, has_input_ended: true) == "".bytes
}

test "the writer's old lines make room, but a line of over 16 MiB is too large" {
  var unhandled = Unhandled.new(is_writer: true)
  line = "x".repeat(9 << 20) + "\n"
  for _ in 0..3 { unhandled.add(line) }
  expect not unhandled.is_too_large() and unhandled.read_ahead(1)?.size == 9 << 20
  expect unhandled.read_ahead(line.size + 1) is none

  for _ in 0..2 { unhandled.add(line.trim()) }
  expect unhandled.is_too_large()
}
