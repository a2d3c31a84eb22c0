import ./testing { findings_in, script }

fn problems(options: Str) -> List<Text> {
  findings_in(script("cloud vm create a {options}\ncloud vm delete a"))
}

test "a value has to be among the choices, or an integer" {
  expect problems(each("--size small", "--cpus 4", "--disk-type=HDD")) == []
  expect problems("--size 'lagre'")
    == [`2:26: --size can't be "lagre"; did you mean large? [invalid-value]`]
  expect problems("--size=")
    == [`2:19: --size can't be ""; choose from small, medium, large [invalid-value]`]
  expect problems("--cpus 1.5") == [`2:26: --cpus takes an integer, not "1.5" [invalid-value]`]
}

test "a placeholder can be any value" {
  value = each(
    "<your size>",
    "'<size>'",
    `{{ size }}`,
    `{size}`,
    "[SIZE]",
    "YOUR_SIZE",
    "...",
    "$SIZE",
    "$(pick)",
  )
  expect problems("{each("--size ", "--cpus=", "--disk-type ")}{value}") == []
}

test "capitals aren't a placeholder where the choices have them" {
  expect problems(each("--size BIG", "--disk-type DISK_TYPE")) == []
  expect problems("--disk-type SLOW_SSD").size == 1
}

test "each item of a list is checked" {
  parameter = Parameter { name: "--ports", integer: true, separator: "," }
  word = Word { at: 0, pieces: [:literal("80,x")] }
  expect items(parameter, word, "80,x").map(item => problem(parameter, item) is none)
    == [true, false]
}

test "whatever only a running shell knows is one word, and can be any value" {
  value = each(
    "$1",
    "$@",
    "$*",
    "$#",
    "$?",
    "$$",
    "$!",
    `${#A}`,
    "$((1 + 2))",
    "`date`",
    "<(date)",
    ">(cat)",
  )
  expect problems("{each("--size", "--cpus", "--networks")} {value} -q") == []
}

test "a comma in a substitution or a placeholder doesn't separate names" {
  expect problems("--networks {each(`"$(ls | paste -sd, -)"`, "<one,two,three>")}") == []
}

test "an unknown name stays whole in a list, a variable or a path, and hides no other name" {
  name = each(
    "$U",
    "$(a b,c,d e/f)",
    "`a b,c,d e/f`",
    `${U:+a b,c,d/e}`,
    "<a b,c,d e/f>",
    `{{ a b,c,d/e }}`,
    "$(a $(b) c,d,e)",
  )
  commands = each(
    "cloud network create _ --range r\ncloud vm create a --networks default,_,x\ncloud vm delete a",
    "cloud vm create _\nALL=\"_\tx\"\ncloud vm delete $ALL",
    "cloud bucket create _\ncloud bucket delete _\ncloud bucket copy bucket://_/a b",
  )
  findings = findings_in(script(commands.replace("_", name)))
  complaint = if commands.contains("bucket") { "\"{name}\" was deleted" } else { "\"x\" was never" }
  expect findings is [finding] and finding.contains(complaint)
}
