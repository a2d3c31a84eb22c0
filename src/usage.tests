import ./lines { Line }
import ./testing { cloud_json }
import ./shell

fn words_of(line: Str) -> List<Word> {
  shell.read_first([Line { at: 0, text: line }]).commands[0].words
}

// Shows each finding as the word that it points to, and its message.
fn problems(line: Str) -> List<Text> {
  tool = description.parse(cloud_json)
  words = words_of(line)
  check(tool, words).findings.map(finding => "{line[finding.at..].cut(' ').0}: {finding.message}")
}

fn values(line: Str) -> Text {
  tool = description.parse(cloud_json)
  words = words_of(line)
  check(tool, words).values.map(value => "{value.parameter.name}={value.word.text()}").join(" ")
}

fn is_step(line: Str) -> Bool {
  tool = description.parse(cloud_json)
  words = words_of(line)
  check(tool, words).is_step
}

test "correct commands have no findings" {
  line = each(
    "cloud",
    "cloud login",
    "cloud -q instance --group g list --output=json --color",
    "cloud vm create --tags a b --label x --label '--y' --cpus -1 web",
    "cloud vm ssh web -- ls --all",
    "cloud vm --help",
    "cloud network create -h",
  )
  expect problems(line) == []
}

test "values go to their options and arguments" {
  expect values(each("cloud vm list -qo id", "cloud vm list -qoid", "cloud -o=id vm list"))
    == "--output=id"
  expect values("cloud vm create --color web --tags a b -q") == "--tags=a --tags=b NAME=web"
  expect values("cloud vm delete a b") == "NAME=a NAME=b"
}

test "an unknown command or option is reported, with a guess at what was meant" {
  expect problems("cloud vm craete web --x")
    == ["craete: cloud vm has no command craete; did you mean create?"]
  expect problems("cloud vm create web --szie=small")
    == ["--szie=small: cloud vm create has no option --szie; did you mean --size?"]
  expect problems("cloud login --group g") == ["--group: cloud login has no option --group"]
  expect problems("cloud login -qx") == ["-qx: cloud login has no option -x"]
}

test "one mistake makes one finding" {
  expect problems("cloud --zone a vm start web") == ["--zone: cloud has no option --zone"]
  expect problems("cloud network create n --rang r").size == 1
  expect values(each("cloud vm create --zone a web", "cloud vm create --fast web")) == "NAME=web"
}

test "a subcommand, an argument or a value that's missing or left over is reported" {
  expect problems("cloud vm") == ["vm: cloud vm needs a subcommand"]
  expect problems("cloud network create")
    == ["create: cloud network create needs NAME", "create: cloud network create needs --range"]
  expect problems(each("cloud vm list -g", "cloud vm list -g -q")) == ["-g: -g needs a value"]
  expect problems("cloud vm start a b") == ["b: cloud vm start doesn't expect the argument b"]
  expect problems("cloud login --quiet=1") == ["--quiet=1: --quiet takes no value"]
}

test "options that conflict, and anything that's deprecated, are reported" {
  expect problems("cloud login -q --quiet") == ["--quiet: --quiet is given twice"]
  expect problems("cloud vm create a -s small --cpus 2")
    == ["--cpus: --cpus can't be used with --size"]
  expect problems("cloud vm create a --cpus 2 -s small") == ["-s: -s can't be used with --cpus"]
  expect problems("cloud vm create a --flavor x")
    == ["--flavor: --flavor is deprecated: use --size"]
  expect problems("cloud vm boot a") == ["boot: cloud vm boot is deprecated: use cloud vm start"]
}

test "help and dry runs aren't steps" {
  expect is_step("cloud vm create a") and is_step("cloud vm create a --zone z")
  expect not is_step(each("cloud vm create a -h", "cloud --dry-run vm create a", "cloud vm make a"))
}

test "placeholders stand for commands, arguments and options" {
  line = each(
    "cloud <command> --x",
    "cloud vm COMMAND",
    "cloud $GROUP list",
    "cloud vm start <your vm>",
    "cloud network create ...",
    "cloud network create n --<option> <value>",
    "cloud network create n --$FLAG",
    "cloud network create n $FLAGS",
    `cloud network create "$@"`,
  )
  expect problems(line) == []
  expect values("cloud vm start $FLAGS web") == "NAME=web"
  expect values("cloud vm start $VM --zone a") == "NAME=$VM"
  expect values("cloud vm delete $A $B") == "NAME=$A NAME=$B"
  expect values("cloud vm list -g$A --output=<format>") == "--group=$A --output=<format>"
}

test "a synopsis has its options checked, and isn't a step" {
  expect problems("cloud network create [OPTIONS]") == []
  expect problems("cloud vm create NAME [--size=SIZE | --zone ZONE]")
    == ["[--size=SIZE: cloud vm create has no option --zone"]
  expect not is_step(each("cloud vm delete NAME [flags]", "cloud vm delete NAME [-q]"))
  expect is_step(each("cloud vm delete [NAME]", "cloud vm create web ..."))
}

test "a synopsis isn't one more value, and has no options after -- or in its numbers" {
  expect problems("cloud vm create NAME --tags TAG [--zone ZONE]")
    == ["[--zone: cloud vm create has no option --zone"]
  expect not is_step("cloud vm create NAME --tags TAG [OPTIONS]")
  expect problems("cloud vm ssh NAME -- ls [-l]") == []
  expect problems("cloud vm create NAME [--cpus -1] [--label -]") == []
}

test "an option that's left to fill in takes no value after its own" {
  expect values("cloud vm delete a {each("--<option>=1", "--$FLAG=1")} b") == "NAME=a NAME=b"
}

test "a placeholder can have an apostrophe, and a synopsis can have choices" {
  expect problems("cloud vm start <name (optional)> --x")
    == ["--x: cloud vm start has no option --x"]
  expect problems("cloud vm create NAME [--size (small|large)]") == []
  expect problems("cloud vm start <your vm's name>") == []
}

test "an ellipsis can stand for a subcommand" {
  expect problems("cloud vm ... --size small") == []
  expect problems("cloud vm ... --range r") == ["--range: cloud vm has no option --range"]
  expect problems("cloud ... vm --size small create a") == ["--size: cloud vm has no option --size"]
}
