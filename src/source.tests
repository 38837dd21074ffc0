fn file_of(name: Str, text: Str) -> Source { Source { name, bytes: copy text.bytes } }

fn problem_at(file: Size, offset: Size) -> Problem { problem(Place { file, offset }, "here") }

test "problems are sorted, and columns count characters" {
  sources = [file_of("a", "x\néé y"), file_of("b", "z")]
  expect describe(sources, [problem_at(1, 1), problem_at(0, 7), problem_at(0, 0)])
    == ["a:1:1: here", "a:2:4: here", "b:1:2: here"]
}

test "a line ends with LF, CR LF or CR" {
  expect describe([file_of("a", "1\n2\r\n3\r4")], [problem_at(0, 7)]) == ["a:4:1: here"]
}

test "a byte-order mark takes no column" {
  source = file_of("a", "\u{feff}xy")
  expect source.text(0) == "xy"
  expect describe([source], [problem_at(0, 1)]) == ["a:1:2: here"]
}

test "the first byte that isn't UTF-8 is located" {
  source = Source { name: "a", bytes: concat(["é!", [0xE9], "x"]) }
  expect source.text(4) fails Problem { place: Place { file: 4, offset: 3 }, .. }
}
