// These tests run the real main on a simulated machine.
import server/scenarios { CommandResult, run_command, write_file }
import ./testing { cloud_json, script }

fn with_tool(scene: fn()) {
  scenarios.run(main, autostart: false, files: [("cloud.json", cloud_json)], () => {
    write_file("good.md", script("cloud login"))
    write_file("bad.md", "\u{FEFF}{script("cloud login --x")}")
    scene()
  })
}

const bad_finding = "bad.md:2:13: cloud login has no option --x [unknown-option]\n"

test "the exit code says whether there are findings" with scenarios {
  with_tool(() => {
    expect run_command("--tool cloud.json good.md")
      == CommandResult { stderr: "0 findings; checked 1 command in 1 tutorial\n" }
    expect run_command("-t cloud.json good.md bad.md") == CommandResult {
      exit_code: 1,
      stdout: bad_finding,
      stderr: "1 finding; checked 2 commands in 2 tutorials\n",
    }
  })
}

test "a folder is searched for Markdown" with scenarios {
  with_tool(() => {
    for name in ["b/c.MDX", "a.md", "d.txt", ".git/e.md", "b/node_modules/f.md"] {
      write_file("docs/{name}", script("cloud --x"))
    }

    expect run_command("-t cloud.json docs/").stdout.lines().map(line => line.cut(':').0)
      == ["docs/a.md", "docs/b/c.MDX"]
  })
}

test "what can't be read is an error, and the rest is still checked" with scenarios {
  with_tool(() => {
    write_file("latin.md", [0xE9])
    write_file("empty/a.txt", "")
    expect run_command("-t cloud.json gone.md latin.md empty bad.md") == CommandResult {
      exit_code: 2,
      stdout: bad_finding,
      stderr: """
        doccheck: gone.md: no such file or folder
        doccheck: latin.md: it isn't UTF-8 text
        doccheck: empty: there are no Markdown files in it
        1 finding; checked 1 command in 1 tutorial

        """,
    }
  })
}

test "each file in a folder is a tutorial of its own, even after one is missing" with scenarios {
  with_tool(() => {
    write_file("docs/a.md", script("cloud vm create web"))
    write_file(
      "docs/more/b.mdx",
      script("cloud vm delete web\ncloud vm create NAME [--size SIZE] [--zone ZONE]"),
    )
    for name in ["notes.txt", "node_modules/c.md"] {
      write_file("docs/{name}", script("cloud vm list --wide"))
    }

    expect run_command("--tool cloud.json gone.md docs") == CommandResult {
      exit_code: 2,
      stdout: """
        docs/a.md:2:17: vm "web" is billable, and is never deleted [left-behind]
        docs/more/b.mdx:2:17: vm "web" was never created [never-created]
        docs/more/b.mdx:3:36: cloud vm create has no option --zone [unknown-option]

        """,
      stderr: """
        doccheck: gone.md: no such file or folder
        3 findings; checked 3 commands in 2 tutorials

        """,
    }
  })
}

test "nothing is checked without a good description" with scenarios {
  with_tool(() => {
    write_file("odd.json", `{"name": "a b"}`)
    expect run_command("-t odd.json bad.md") == CommandResult {
      exit_code: 2,
      stderr: "doccheck: odd.json: the tool's name has to be one word\n",
    }

    expect run_command("-t gone.json bad.md")
      == CommandResult { exit_code: 2, stderr: "doccheck: gone.json: no such file or folder\n" }
    expect run_command(each("bad.md", "-t cloud.json")).exit_code == 2
  })
}

const unchecked = "not checked: the words before this block announce output"

test "a command that the prose hides is named, and isn't a finding" with scenarios {
  with_tool(() => {
    lead_in = "Create the machine (the output will show its address):"
    write_file("t.md", "{lead_in}\n\n{script("cloud vm create web --szie small")}")
    expect run_command("-t cloud.json t.md") == CommandResult {
      stderr: "t.md:4:1: {unchecked}\n0 findings; checked 0 commands in 1 tutorial\n",
    }
  })
}

// `column` is where the tool is first run with one of its subcommands.
table Typed | runs: Int | column: Int? | text: Str {
  plain     | 1         | 1            | "cloud login"
  wrapped   | 1         | 10           | "A=é sudo cloud -o json instance list"
  nested    | 2         | 1            | "cloud vm list -g $(cloud login)"
  second    | 2         | 11           | "cloud -h; cloud vm list"
  bare      | 1         | none         | "cloud --help"
  unspelled | 1         | none         | "cloud <command> login"
  mention   | 0         | none         | "echo cloud login"
}

// A writer can say that a block isn't commands. The prose can only suggest it.
table Marking | before: Str                 | info: Str               | after: Str {
  unmarked    | ""                          | "bash"                  | ""
  labeled     | ""                          | "text"                  | ""
  titled      | ""                          | "bash title=\"Output\"" | ""
  skipped     | "<!-- doccheck: skip -->\n" | "bash"                  | ""
  in_tab      | "# [Output](#tab/output)\n" | "bash"                  | "\n---\n"
}

type Sample { lines: List<Typed>, marking: Marking, is_announced: Bool, has_prompts: Bool }

test "a block with a command is checked or named, unless the writer marked it" (
  samples: List<Sample>,
) with scenarios {
  var source = "", notices = "", checked = 0
  for sample in samples {
    marking = sample.marking
    source.add("{marking.before}{if sample.is_announced { "Output" } else { "Type" }}:\n")
    source.add("```{marking.info}\n")
    prompt = if sample.has_prompts { "$ " } else { "" }
    var is_named = false
    for line in sample.lines {
      source.add("{prompt}{line.text}\n")
      if marking is not :unmarked { continue }
      if not sample.is_announced {
        checked += line.runs
      } else if not is_named and line.column is some(column) {
        notices.add("t.md:{source.count("\n")}:{prompt.size + column}: {unchecked}\n")
        is_named = true
      }
    }

    source.add("```\n{marking.after}")
  }

  with_tool(() => {
    write_file("t.md", source)
    summary = "0 findings; checked {checked.with_noun("command", "commands")} in 1 tutorial\n"
    expect run_command("-t cloud.json t.md") == CommandResult { stderr: notices + summary }
  })
}

test "a hidden block has no effect, and output that isn't a command gets no line" with scenarios {
  with_tool(() => {
    hidden = script("cloud is ready\nA=xml\ncloud vm create a\ncloud vm 'open")
    write_file(
      "t.md",
      "Output:\n{hidden}Output:\n{script("cloud is ready")}{script("cloud login -o $A")}",
    )
    expect run_command("-t cloud.json t.md bad.md") == CommandResult {
      exit_code: 1,
      stdout: bad_finding,
      stderr: "t.md:5:1: {unchecked}\n1 finding; checked 2 commands in 2 tutorials\n",
    }
  })
}
