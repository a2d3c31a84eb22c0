// Substitutions that take more than one line.
import random
import ./testing { Shell, command_count, findings_in, pick, reported_in, script }

test "a resource or its container can be named by a wrapped substitution" {
  source = script("""
    SUFFIX=$(date +%s |
      cut -c 5-)
    cloud vm create "web-$SUFFIX"
    G=$(whoami \\
      | tr A-Z a-z)
    cloud group create "$G"
    cloud vm create db --group "$G"
    cloud group delete "$G"
    """)
  expect findings_in(source)
    == [`4:17: vm "web-$(date +%s | cut -c 5-)" is billable, and is never deleted [left-behind]`]
  expect command_count(source) == 4
}

// A ~ is a space where a line can be continued, and at a ^ it can also just be broken.
const names: List<Text> = [
  "$(date~+%s~|^cut~-c~5-)",
  "web-$(^whoami^)-1",
  "\"$(echo~\"$(id~-u)\"~&&^echo~é)\"",
  "$(cloud~vm~list~--x)",
]

const posix_names: List<Text> = [
  "`date~|^cksum`",
  "n$((1~+^2))",
  `${U:-web-$(date~|^cksum)}`,
  `"${U:-${W:-$(cloud~vm~list~--x~|^head)}}"`,
  `${U:=$(date~|^cksum)}`,
]

// A _ stands for the name.
const frames: List<Text> = [
  "cloud vm create _",
  "cloud vm create _; cloud vm delete _; cloud vm start _",
  "cloud group create _; cloud vm create a -g _; cloud group delete _; cloud vm start a -g _",
  "cloud bucket create _; cloud bucket delete _; cloud bucket copy bucket://_/a b",
]

const posix_frames: List<Text> = [
  `N=_; cloud vm create "a-$N"; N=_; cloud vm create $N`,
  `f() { cloud vm create "$1"; }; f _`,
  `ID=$(cloud~vm~create~_); cloud bucket create "logs-$ID"`,
  "for n in $(seq~1~2); do cloud vm create $n-_; done",
  "cloud vm create _; trap 'cloud vm delete _' EXIT",
]

// Returns the findings without their places, or the lines that they name.
fn messages(shell: Shell, commands: Str) -> List<Text> {
  output = if shell.is_script() { "# Output:\n" } else { "" }
  reported_in("```{shell.info}\n{shell.typed(commands)}\n{output}cloud is ready}\n```")
    .map(finding => finding.without_lines())
}

test "wrapping a substitution changes only where findings point" (seed: u64) {
  var rng = random.new(seed)
  shell = each(Shell.all)
  is_posix = shell.is_posix()
  name = pick(edit rng, if is_posix { names + posix_names } else { copy names })
  commands =
    pick(edit rng, if is_posix { frames + posix_frames } else { copy frames }).replace("_", name)

  var wrapped = ""
  for char in commands.chars {
    if char is not ('~' | '^') {
      wrapped.push_char(char)
    } else if rng.chance(0.5) {
      wrapped.add(" ")
    } else {
      ends: List<Text> = [" {shell.escape}", " \t{shell.escape}", "", " ", "\n"]
      end = pick(edit rng, ends[..if char == '^' { 5 } else { 2 }])
      wrapped.add("{end}\n{pick(edit rng, ["", "  ", "\t"])}")
    }
  }

  joined = commands.replace("~", " ").replace("^", " ")
  expect [wrapped] + messages(shell, wrapped) == [wrapped] + messages(shell, joined)
}

test "a brace that's left open isn't closed by one in the output" {
  expect findings_in("```console\n$ cloud vm start $\{VM{each("", ":-web")}\ncloud is ready}\n```")
    == ["2:18: this brace is never closed [syntax]"]
}
