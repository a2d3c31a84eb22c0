// Lays generated commands out over many lines, and expects each kind of finding at its word.
import random { Rng }
import ./findings { Code }
import ./options { Word, codes_in, draw_command }
import ./testing { Shell, pick }

// A ^ marks the place of a finding, and is taken out before the text is checked. A ~ stands for the
// shell's escape, and a _ for the command.
const gaps: List<Text> = [
  " ",
  " ",
  "\t ",
  " ~\n",
  " ~\n    ",
  "~\n\t",
  " ~\n ~\n",
  " 2>&1 ",
  " >'é\n€' ",
  " >\"$(\n date\n)\" ",
]

const posix_gaps: List<Text> = [
  " `# it's so` ~\n  ",
  " 10>log ",
  " >| log ",
  " < <(date) ",
  ` >$'\'' `,
]

const slipped_gaps: List<Text> = [" ^~ \n  ", " ^~ # é\n"]

const frames: List<Text> = [
  "_",
  "_ # é",
  "echo '€\n😀' && _",
  "echo \"$(_)\"",
  "echo é |\n  _ | jq --x",
  "/opt/é/_",
]

const margins: List<Text> = ["", "    ", "\t", "  > > "]

// A word can be partly quoted, or broken by a continuation, and is still reported at its start.
fn respelled(edit rng: Rng, word: Str, shell: Shell) -> Text {
  if word.size < 2 or word.bytes.any(byte => byte is '<' | '[' | '$') { return word }
  start = word.first_chars(1)
  rest = word[start.size..]
  match rng.below(8) {
    0 => "{start}'{rest}'"
    1 => "{start}\"{rest}\""
    2 => "{start}~\n{rest}"
    3 if shell.is_posix() => "{start}$'{rest}'"
    else => word
  }
}

// Returns the command, and the code of each ^ in it.
fn lay_out(edit rng: Rng, words: [Word], shell: Shell) -> (Text, List<Code>) {
  (before, after) = pick(edit rng, frames).cut('_')
  (outside, _) = before.cut('/')  // A path is part of the tool's word.
  var text = "{outside}{"^".repeat(words[0].mistakes.size)}{before[outside.size..]}{words[0].text}"
  var codes = copy words[0].mistakes
  for word in words[1..] {
    spelling = respelled(edit rng, word.text, shell)
    is_long_option = spelling.starts_with("--") and spelling.get(2) is some('a'..='z')
    match rng.below(20) {
      0 => {
        text.add(pick(edit rng, slipped_gaps))
        codes.push(:syntax)
      }
      1 if is_long_option and shell.is_script() => {
        text.add("\n  ^")
        codes.push(:syntax)
      }
      2 | 3 if shell.is_posix() => text.add(pick(edit rng, posix_gaps))
      else => text.add(pick(edit rng, gaps))
    }

    text.add("^".repeat(word.mistakes.size) + spelling)
    codes.extend(word.mistakes)
  }

  (text + (after else ""), codes)
}

test "every kind of finding is at its word, in any shell and however it's laid out" (seed: u64) {
  var rng = random.new(seed)
  for shell in Shell.all {
    for margin in margins {
      (tool, words) = draw_command(edit rng)
      (command, codes) = lay_out(edit rng, words, shell)
      typed = shell.typed(command.replace("~", shell.escape))
      block = "Voilà:\n```{shell.info}\n{typed}\n```"
      lines = block.lines().map(line => margin + line)

      var expected = List<Text>()
      for row, line in lines {
        var column = 1
        for char in line.chars {
          if char == '^' {
            expected.push("{row + 1}:{column}: {codes[expected.size].label}")
          } else {
            column += 1
          }
        }
      }

      source = lines.join(pick(edit rng, ["\n", "\r\n"])).replace("^", "")
      expect [source] + codes_in(source, tool) == [source] + expected.sorted()
    }
  }
}
