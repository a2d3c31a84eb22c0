// Writes findings as `file:line:column: message [code]`, which editors and CI systems can follow.
import printf
import ./findings { Finding }

// Both count from 1. A column is a character, whatever its size in bytes, and a tab is one.
data Position { line: Int, column: Int }

// `findings` have to be in the order of the text.
pub fn format(file: Str, source: Str, findings: [Finding]) -> Text {
  positions = locate(source, findings.map(finding => finding.at))
  var report = ""
  for index, finding in findings {
    line = line_at(file, positions[index], "{finding.message} [{finding.code.label}]")
    report.add("{line}\n")
  }

  report
}

// Returns a line for each block that wasn't checked. `offsets` have to be in order.
pub fn notices(file: Str, source: Str, offsets: [Size]) -> List<Text> {
  message = "not checked: the words before this block announce output"
  locate(source, offsets).map(position => line_at(file, position, message))
}

fn line_at(file: Str, position: Position, message: Str) -> Text {
  printf.replace_control_chars("{file}:{position.line}:{position.column}: {message}")
}

// The line and the column that follow the text `before`.
spec fn line_after(before: [u8]) -> Int { 1 + before.count(byte => byte == '\n') }

spec fn column_after(before: [u8]) -> Int {
  line_start = (before.find_last_where(byte => byte == '\n') else -1) + 1
  1 + before[line_start..].count(byte => byte < 0x80 or byte >= 0xC0)
}

// It makes one pass, however many offsets there are.
fn locate(source: [u8], offsets: [Size]) -> List<Position> {
  require offsets.is_sorted(), offsets.all(offset => offset <= source.size)

  claim result.size == offsets.size
  claim every i, offset in offsets { result[i].line == line_after(source[..offset]) }
  claim every i, offset in offsets { result[i].column == column_after(source[..offset]) }

  var positions = List<Position>(), at: Size = 0, line = 1, column = 1
  for index, offset in offsets {
    invariant positions.size == index and at <= source.size
    invariant every i in index..offsets.size { at <= offsets[i] }
    invariant line == line_after(source[..at]) and column == column_after(source[..at])

    // The positions found so far are right.
    invariant every i in 0..index { positions[i].line == line_after(source[..offsets[i]]) }
    invariant every i in 0..index { positions[i].column == column_after(source[..offsets[i]]) }

    while at < offset {
      invariant line == line_after(source[..at]) and column == column_after(source[..at])

      if source[at] == '\n' {
        line += 1
        column = 1
      } else if source[at] is not 0x80..=0xBF {
        column += 1
      }

      at += 1
    }

    positions.push(Position { line, column })
  }

  positions
}
