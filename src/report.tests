import scan

test "a position is the one that the library's scanner gives" (
  before: Text,
  middle: Text,
  after: Text,
) {
  source = before + middle + after
  offsets: List<Size> = [0, before.size, before.size + middle.size, source.size]
  for index, position in locate(source, offsets) {
    expected = scan.position(source, offsets[index])
    expect position == Position { line: expected.line, column: expected.column }
  }
}

test "a finding is one line, whatever it quotes" {
  finding = Finding { at: 5, code: :unexpected, message: "a\nb" }
  expect format("x.md", "a\né b", [finding]) == "x.md:2:3: a\u{FFFD}b [unexpected]\n"
}
