// Writes findings as `file:line:column: message [code]`, which editors and CI systems can follow.
import printf
import ./findings { Finding }

// Both count from 1. A column is a character, whatever its size in bytes, and a tab is one.
data Position { line: Int, column: Int }

// `findings` have to be in the order of the text.
pub fn format(file: Str, source: Str, findings: [Finding]) -> Text {
  positions = locate(source, findings.map(finding => finding.at))
  var report = ""
  for index, finding in findings {
    position = positions[index]
    line = "{file}:{position.line}:{position.column}: {finding.message} [{finding.code.label}]"
    report.add("{printf.replace_control_chars(line)}\n")
  }

  report
}

// It makes one pass, however many offsets there are.
fn locate(source: [u8], offsets: [Size]) -> List<Position> {
  require offsets.is_sorted(), offsets.all(offset => offset <= source.size)

  var positions = List<Position>(), at: Size = 0, line = 1, column = 1
  for offset in offsets {
    while at < offset {
      if source[at] == '\n' {
        line += 1
        column = 1
      } else if source[at] is not 0x80..=0xBF {
        column += 1
      }

      at += 1
    }

    positions.push(Position { line, column })
  }

  positions
}
