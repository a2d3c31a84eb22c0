// Puts generated commands in each place where a shell would run them, and in some where it
// wouldn't.
import random
import ./options { Word, codes_in, draw_command }
import ./testing { findings_in }

// A _ stands for the command.
const posix_frames: List<Text> = [
  "f() \{ _; }; f",
  "f()\{ _; }; f",
  "f () \{\n  _\n}; f",
  "function f \{ _; }; f",
  "function f() \{ _; }; f",
  "true && \{\n  _\n}",
  "for a in b\ndo\n  _\ndone",
  "for a in \\\n  b; do # Each one.\n  echo done\n  _\ndone",
  "if true; then\n  while false; do :; done\nelse\n  _\nfi",
  "case $a in\n  b) _ ;;\nesac",
  "A=(t --z $(_))",
  "sudo --user ann --group staff _",
  "sudo -iu t -H _",
  "sudo -uann _",
  "/usr/bin/env -C t --unset A B=1 _",
  "watch --interval 5 -d _",
  "/usr/bin/time -f %e _",
  "exec -a name _",
  "_ \\\n  > out \\\n  >> log",
  "_; echo if for \{ do",
]

// The command never runs, so it's no step. A function with the tool's name can't be called.
const idle_frames: List<Text> = [
  "f() \{ _; }",
  "f()\{ _; }",
  "t () \{\n  _\n}",
  "function f \{ _; }",
  "function t() \{ _; }",
  "for a in; do _; done",
  "if a; then _; exit 1; fi",
  "case a in\n  b) _ ;;\nesac",
]

const path = ".\\bin\\"  // It's part of the tool's word.

const powershell_frames: List<Text> = [
  "if ($a) \{ _ }",
  "if($a)\{ echo }else\{ _ }",
  "foreach ($a in $b) \{\n  _ }",
  "try \{\n  if ($a) \{ echo }\n  _\n} catch \{}",
  "1..3 | ForEach-Object \{ _ } | Out-Null",
  "$a = if ($b) \{ _ }",
  "[string]$a = _",
  "$a.b = _",
  "$a += _",
  "{path}_",
  "& _",
  "_ `\n  > out",
  "if ($a) \{\n  $b = @\{ c = 1 }\n  _\n}",
]

// Expects just the mistakes that the words are marked with, when they take the place of the _.
fn expect_mistakes(tool: Str, words: [Word], source: Str) {
  (before, some(after)) = source.cut('_') else panic("each frame has a place")
  var text: Text = before, expected = List<Text>()
  for word in words {
    line = (text.cut_last('\n').1 else text).trim_suffix(path)
    place = "{before.count("\n") + 1}:{line.char_count() + 1}"
    expected.append(word.mistakes.map(code => "{place}: {code.label}"))
    text.add("{word.text} ")
  }

  text.add(after)
  expect [text] + codes_in(text, tool) == [text] + expected.sorted()
}

test "a command has the same findings wherever a script runs it" (seed: u64) {
  var rng = random.new(seed)
  (tool, words) = draw_command(edit rng)
  for frame in posix_frames { expect_mistakes(tool, words, "```sh\n{frame}\n```") }
  for frame in powershell_frames { expect_mistakes(tool, words, "```pwsh\n{frame}\n```") }
}

test "a command that never runs has the same findings, apart from those about resources" (
  seed: u64,
) {
  var rng = random.new(seed)
  (tool, words) = draw_command(edit rng)
  checked = words.map(word => Word {
    ..word,
    mistakes: word.mistakes.filter(code => code is not :never_created),
  })

  for frame in idle_frames {
    expect_mistakes(tool, checked, "```sh\n{frame}\n```")
    for margin in ["", "> "] {
      expect_mistakes(
        tool,
        checked,
        "```console\n$ {frame.replace("\n", "\n{margin}")}\n> t --text\nt --text\n```",
      )
    }
  }
}

test "words that a shell wouldn't run have no findings" (seed: u64) {
  var rng = random.new(seed)
  (tool, words) = draw_command(edit rng)
  unmarked = words.map(word => Word { text: word.text })
  for block in [
    "sh\nA=(_)",
    "sh\ndeclare -a A+=(\n  a\n  _\n)",
    "sh\necho \{ _ }",
    "sh\nsudo -u t echo _",
    "pwsh\n$a = @\{ _ }",
    "pwsh\necho '\{' _",
    "pwsh\n$a.b = 't' + _",
  ] {
    expect_mistakes(tool, unmarked, "```{block}\n```")
  }
}

test "a command has the same findings wherever a session runs it, and output has none" (seed: u64) {
  var rng = random.new(seed)
  (tool, words) = draw_command(edit rng)
  (prompt, second_prompt, frames) =
    each(("$ ", "> ", posix_frames), ("PS> ", ">> ", powershell_frames))
  margin = each("", second_prompt)
  for frame in frames {
    typed = frame.replace("\n", "\n{margin}")
    output = "{second_prompt}t --text\nt --text"
    expect_mistakes(tool, words, "```console\n{prompt}{typed}\n{output}\n```")
  }
}

fn count_for_missing_machine(block: Str) -> Int {
  findings_in("```{block.replace("_", "cloud vm start a")}\n```").size
}

test "a step may fail anywhere in what a script tests, and nowhere else" {
  step = each("_", "_ | grep a", "echo a |\n  _", "A=$(_)", "[ -n \"$(_)\" ]")
  for frame in [
    "_ || :",
    "if _; then :; fi",
    "if : && _; then :; fi",
    "until _ &&\n:; do :; done",
    "if :; then :; elif ! _; then :; fi",
    "f() \{ if _; then :; fi; }; f",
    "if _ || exit 1; then :; fi",
    "B=$(_ || :) || exit 1",
    "B=$(_ || exit 1) || :",
    "_ || :; exit 1",
    "_ || \{ exit 1",
  ] {
    expect count_for_missing_machine("sh\n{frame.replace("_", step)}") == 0
  }

  for frame in [
    "_",
    ": || _",
    "_; : || :",
    "_\n: || :",
    "_ && : || :",
    "if :; then _; fi",
    "while :\ndo _\ndone",
    "echo if && _",
    "! : && _",
    "_ || exit 1",
    "(_ || exit 1)",
    "f() \{ _ || return 1; }; f",
    "_ || \{ echo && exit 1; }",
    "_ || \{ echo; exit 1 }",
  ] {
    expect count_for_missing_machine("sh\n{frame.replace("_", step)}") == 1
  }
}

test "a step may fail in PowerShell's conditions, and not in their blocks" {
  keyword = each("if ", "if", "while ", "if ($a) \{ } elseif ")
  expect count_for_missing_machine("pwsh\n{keyword}(-not (_)) \{ }") == 0
  expect count_for_missing_machine("pwsh\n{keyword}($a) \{ _ }") == 1
}
