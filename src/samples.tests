import system { FakeStdin }
import server/scenarios { read_file, run_command, start_command }
import ./main { with_drain }

// What input is made of. A page of letters puts whatever follows near the end of a read.
table Piece | bytes: Str {
  reading   | "7,42000"
  newline   | "\n"
  carriage  | "\r"
  mark      | "\u{feff}"
  page      | "a".repeat(4095)
}

test "reading a page at a time gives the same lines as the library does" {
  pieces = List.filled_by(each(0..=4), _ => each(Piece.all))
  input = pieces.map(piece => piece.bytes).join("")
  var expected = List<List<u8>>(), lines = List<List<u8>>()
  with Stdin = FakeStdin.new(input) { io.each_stdin_line(line => expected.push(line)) }
  with Stdin = FakeStdin.new(input) { each_input_line(line => lines.push(line)) }
  expect lines == expected
}

test "the sample stages pass readings on, and mark their end" with scenarios {
  with_drain(() => {
    expect run_command("sample despike", input: "1,50\n2,9\n3,52\n").stdout == "1,50\n2,50\n3,52\n"
    expect run_command("sample despike", input: "fish\n").exit_code == 1

    for _ in 0..2 {
      expect run_command("sample record --out out --rate 5", input: "1,50\n").exit_code == 0
    }

    expect read_file("out") == "1,50\n# end of 1 readings\n".repeat(2)
  })
}

test "the sample despike takes lines however they end" with scenarios {
  with_drain(() => {
    result = run_command("sample despike", input: "1,100\r\n2,102\n3,25\n4,104\n5,106")
    expect result.exit_code == 0 and result.stdout == "1,100\n2,100\n3,102\n4,104\n5,106\n"
  })
}

test "the sample writer records each line with a plain newline, however it ended" with scenarios {
  with_drain(() => {
    input = "1,42000\n\n2,42010\r\n3,42020"
    expect run_command("sample record --out o.csv", input: input).exit_code == 0
    expect run_command("sample record --out o.csv --rate 5").exit_code == 0
    expect read_file("o.csv")
      == "1,42000\n\n2,42010\n3,42020\n# end of 4 readings\n# end of 0 readings\n"
  })
}

test "the sample writer records a line that's longer than any read" with scenarios {
  with_drain(() => {
    line = "a".repeat(300_000)
    expect run_command("sample record --out o.csv", input: line).exit_code == 0
    expect read_file("o.csv") == "{line}\n# end of 1 readings\n"
  })
}

test "however sample writers that share a file overlap, each reading is there whole and once"
    with scenarios {
  with_drain(() => {
    inputs = ["1,5\n2,5\n", "10,600\n20,600\n", "100,70000\n200,70000\n"]
    simulate(only: [], () => {
      writers =
        inputs.map(input => start_command("sample record --out out", piped_input: input.bytes))
      for writer in writers { expect writer.wait_for_exit(1m) == 0 }
    })

    expected = inputs.join("") + "# end of 2 readings\n".repeat(3)
    expect (read_file("out") else "").lines().sorted() == expected.lines().sorted()
  })
}
