// Generated blocks that mix commands with text which only looks like commands: here-documents, and
// output that follows a prompt's command or a comment. Just what's typed has to be checked.
import random { Rng }
import ./testing { command_count, findings_in, pick, script }

// Any of these would be noticed if it were read as shell.
const decoys: List<Text> = [
  "cloud login --text",
  "cloud vm create text",
  "  --text",
  "",
  "It's done",
  "say \"",
  "a \\",
  "$(cloud login --text)",
  "cat <<OTHER",
  "END;",
  "THE END",
  "ENDING",
  "end",
  "  $ cloud --text",
  "# Output:",
  "# cloud --text",
]

const prompted_decoys: List<Text> = [
  "$ cloud --text",
  "ann@host:~$ cloud --text",
  "PS> cloud --text",
  "bash-5.1$ cloud --text",
  "(venv) $ cloud --text",
  "% cloud --text",
]

// Each line with a _ is a place for text.
const documents: List<Text> = [
  "cat <<END\n_\nEND",
  "cat << 'END' > file\n_\nEND",
  "cat<<\"END\">file\n_\nEND",
  "cat <<\\END # a comment\n_\nEND",
  "cat 3<<END\n_\nEND",
  "echo $((1 << n)) <<END\n_\nEND",
  "cat <<END\n_\n    END\n_\nEND",
  "cat <<-END\n_\n\tEND",
  "cloud login <<END --typed\n_\nEND",
  "cat <<END | cloud login --typed\n_\nEND",
  "cat <<END |\n_\nEND\ncloud login --typed",
  "cloud login <<END \\\n  --typed\n_\nEND",
  "cat <<FIRST <<END\n_\nEND\n_\nFIRST\n_\nEND",
  "A=\"$(cat <<END\n_\nEND\n)\" cloud login --typed",
]

const output_marks: List<Text> = [
  "# Output:",
  "#output",
  "  ## Example output",
  "# **EXPECTED OUTPUT:**",
  "# Sample output:",
  "# Command output",
]

fn draw_text(edit rng: Rng, lines: [Text]) -> List<Text> {
  List.filled_by(rng.below(4), _ => pick(edit rng, lines))
}

fn draw_command(edit rng: Rng) -> List<Text> {
  if rng.chance(0.4) { return ["cloud login \\", "  --typed"] }
  var lines = List<Text>()
  for line in pick(edit rng, documents).lines() {
    if line == "_" {
      lines.append(draw_text(edit rng, decoys + prompted_decoys))
    } else {
      lines.push(line)
    }
  }

  lines
}

fn expect_only_typed(info: Str, lines: [Text]) {
  expect_only_typed_in("```{info}\n{lines.join("\n")}\n```")
}

fn expect_only_typed_in(source: Str) {
  var expected = List<Text>()
  for row, line in source.lines() {
    at = line.find_bytes("--typed") else continue
    column = line[..at].char_count() + 1
    expected.push("{row + 1}:{column}: cloud login has no option --typed [unknown-option]")
  }

  expect findings_in(source) == expected
}

test "a script's here-documents and marked output are never commands, and hide none" (seed: u64) {
  var rng = random.new(seed)
  for _ in 0..10 {
    var lines = List<Text>()
    for _ in 0..rng.below(4) {
      lines.append(draw_command(edit rng))

      // Output that's in comments doesn't end the script.
      if rng.chance(0.2) {
        lines.append([pick(edit rng, output_marks), "# cloud --text"])
      }
    }

    if rng.chance(0.7) {
      lines.append([pick(edit rng, output_marks), "cloud is ready"])
      lines.append(draw_text(edit rng, decoys + prompted_decoys))
    }

    expect_only_typed(pick(edit rng, ["bash", "zsh", "azurecli", "cloud"]), lines)
  }
}

test "a session's here-documents and output are never commands, and hide none" (seed: u64) {
  var rng = random.new(seed)
  for _ in 0..10 {
    prompt = pick(edit rng, ["$ ", "ann@host:~$ "])
    second_prompt = pick(edit rng, ["", "> "])
    var lines = List<Text>()
    for _ in 0..rng.below(4) {
      for row, line in draw_command(edit rng) {
        lines.push("{if row == 0 { prompt } else { second_prompt }}{line}")
      }

      lines.append(draw_text(edit rng, decoys))
    }

    expect_only_typed(pick(edit rng, ["console", "sh-session", "bash", ""]), lines)
  }
}

const posix_prompts: List<Text> = [
  "$ ", "ann@host:~$ ", "[root@host ~]# ", "bash-5.1$ ", "bash-2.05b# ", "sh-4.2# ", "sh-10$ ",
  "% ",
]

const environments: List<Text> = ["", "", "(venv) ", "(.py-3.12) ", "(café) "]

// Output can begin like this.
const false_prompts: List<Text> = [
  "", "# ", "%", "50% ", "  % ", "bash$ ", "bash-$ ", "bash-5.1 ", "bash-5.1$", "crash-5.1$ ",
  "bash-5 costs 1$ ", "(venv) ", "(venv) # ", "(venv)$ ", "(venv)  $ ", "() $ ", "(or try) $ ",
  "(a) (b) $ ", "  (venv) $ ",
]

test "with any prompt, just what's typed is checked" (seed: u64) {
  var rng = random.new(seed)
  for prompt in posix_prompts + ["PS> ", "PS C:\\> "] {
    starts = if prompt == "% " { false_prompts } else { false_prompts + ["% ", "(venv) % "] }
    var lines = List<Text>.filled(rng.below(2), "")
    for _ in 0..rng.between(1, 3) {
      typed: List<Text> = if prompt.starts_with("PS") {
        ["cloud login `", "  --typed"]
      } else {
        draw_command(edit rng)
      }

      lines.push(pick(edit rng, environments) + prompt + typed[0])
      lines.extend(typed[1..])
      lines.append(draw_text(edit rng, starts).map(start => "{start}cloud --text"))
    }

    expect_only_typed(pick(edit rng, ["console", "bash", "zsh", ""]), lines)
    expect_only_typed_in("Run:\n\n    {lines.join("\n    ")}")
  }
}

test "a prompt in a here-document or in marked output isn't one" {
  expect_only_typed("bash", ["cat <<END", "$ cloud --text", "END", "cloud login --typed"])
  expect_only_typed("console", ["$ cat <<END", "$ cloud --text", "END", "$ cloud login --typed"])
  expect_only_typed("bash", ["cloud login --typed", "# Output:", "Next, run:", "$ cloud --text"])
}

test "a comment in a here-document doesn't mark output" {
  expect_only_typed("bash", ["cat <<END", "# Output:", "a", "END", "cloud login --typed"])
}

test "a session goes on after a here-document that's never closed" {
  expect findings_in(script("$ cloud login <<END\n...\n$ cloud --x")) == [
    "2:17: this here-document is never closed [syntax]",
    "4:9: cloud has no option --x [unknown-option]",
  ]
}

test "an indented end mark only counts if there's no better one" {
  expect_only_typed("bash", ["cat <<END", "  END", "cloud --text", "END", "cloud login --typed"])
  expect_only_typed("bash", ["cat <<END", "  cloud --text", "  END", "cloud login --typed"])
  expect_only_typed("bash", ["  cat <<END", "  END", "cloud login --typed", "cat <<END", "END"])
  expect_only_typed("console", ["$ cat <<END", "  END", "$ cloud login --typed"])
  expect_only_typed("console", ["$ cat <<END", "  END", "$ cloud --text", "END"])
}

test "a PowerShell here-string is never commands, and hides none" (seed: u64) {
  var rng = random.new(seed), lines = List<Text>()
  for _ in 0..3 {
    quote = pick(edit rng, ["'", "\""])
    lines.push("{pick(edit rng, ["$a = ", "$a=", "cloud login -o ", ""])}@{quote}")
    lines.append(draw_text(edit rng, decoys + prompted_decoys + ["a {quote}@", "`"]))
    lines.push("{quote}@{pick(edit rng, ["", " | cloud login --typed"])}")
    lines.push("cloud login --typed")
  }

  expect_only_typed("powershell", lines)
}

test "a here-string or a block comment that's never closed is reported" {
  (opener, what) = each(("@'", "here-document"), ("<#", "comment"))
  expect findings_in("```pwsh\n{opener}\ncloud --text\n```")
    == ["2:1: this {what} is never closed [syntax]"]
}

test "a prompt in a quote or in a block comment isn't one" {
  expect_only_typed("bash", ["echo \"Next:", "$ cloud --text", "\"", "cloud login --typed"])
  expect_only_typed("pwsh", ["<#", ".EXAMPLE", "PS> cloud --text", "#>", "cloud login --typed"])
}

// Each _ is some lines of text.
const enclosures: List<(Text, Text)> = [
  ("bash", "echo '_' && cloud login --typed"),
  ("bash", "A=\"_\" cloud login --typed"),
  ("bash", "echo \"$(echo '_')\""),
  ("pwsh", "$a = '_'"),
  ("pwsh", "Write-Host \"_\""),
  ("pwsh", "<#_#>"),
]

test "no line in a script's quote or comment is a command, or hides one" (seed: u64) {
  var rng = random.new(seed)
  (info, enclosure) = each(enclosures)
  inert = decoys.filter(line => not line.bytes.any(byte => byte is '\'' | '"' | '('))
  text = draw_text(edit rng, inert + prompted_decoys + output_marks).join("\n")
  block = enclosure.replace("_", "\n{text}\n") + "\ncloud login --typed"
  expect_only_typed(info, block.lines().map(line => copy line))
}

test "a stray quote before a session's first prompt hides nothing" {
  expect_only_typed("bash", ["Let's begin", "$ cloud login --typed"])
}

test "the search for a here-document's end doesn't read later prompts twice" {
  expect_only_typed("console", [
    "$ if cat <<END; then",
    "$ cloud --text",
    "END",
    "$ cloud login --typed",
    "$ fi",
  ])
}

test "an environment's, a shell version's and zsh's prompts are known" {
  source = """
    ```bash
    (venv) $ cloud vm list --wide
    cloud is ready
    ```

    ```console
    bash-5.1$ cloud vm create web
    cloud is ready
    ```

    ```zsh
    % cloud vm delete web
    cloud is ready
    % cloud vm start web
    ```

    ```console
    $ cloud vm list
    % cloud is ready
    ```
    """
  expect findings_in(source) == [
    "2:24: cloud vm list has no option --wide [unknown-option]",
    `14:18: vm "web" was deleted on line 12 [already-deleted]`,
  ]
  expect command_count(source) == 5
}

test "a later % doesn't make a script a session" {
  expect_only_typed("bash", ["cloud login --typed", each("% cloud --text", "(a) % cloud --text")])
}
