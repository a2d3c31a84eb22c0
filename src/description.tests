import ./testing { cloud_json }

// Returns why a description with these members is refused.
fn problem(members: Str) -> Text {
  _ = parse("\{\"name\": \"t\", {members}}") catch e { return e.message }
  "accepted"
}

fn option_problem(options: Str) -> Text { problem("\"options\": [{options}]") }

fn argument_problem(arguments: Str) -> Text {
  problem("\"commands\": \{\"c\": \{\"arguments\": [{arguments}]}}")
}

test "the example is read" {
  tool = parse(cloud_json)
  expect tool.resources["vm"] == Kind { billable: true, inside: "group" }
  expect tool.commands["vm"].commands["create"].arguments[0].action == :creates
}

test "a misspelled field is refused" {
  expect option_problem(`{"name": "--a", "requried": true}`).contains("requried")
}

test "containers have to exist, and can't form a cycle" {
  expect problem(`"resources": {"a": {"inside": "b"}, "b": {}}`) == "accepted"
  expect problem(`"resources": {"a": {"inside": "b"}}`) == "a: b isn't among the resources"
  expect problem(`"resources": {"a": {"inside": "b"}, "b": {"inside": "a"}}`)
    == "a: its containers form a cycle"
}

test "a command's name is one word that no other has" {
  expect problem(`"commands": {"a b": {}}`) == `t: "a b" can't be the name of a command`
  expect problem(`"commands": {"a": {}, "b": {"aliases": ["a"]}}`) == "t: two commands are named a"
  expect problem(`"commands": {"a": {"arguments": [{"name": "X"}], "commands": {"b": {}}}}`)
    == "t a: a command can't have both subcommands and arguments"
}

test "options that can't work are refused" {
  name = each("size", "--", "--a=b", "--a b")
  expect option_problem("\{\"name\": \"{name}\"}") == "t: \"{name}\" can't be the name of an option"
  expect problem(`"options": [{"name": "-a"}], "commands": {"c": {"options": [{"name": "-a"}]}}`)
    == "t c: two options are named -a"
  expect option_problem(`{"name": "-a", "conflicts": ["-b"]}`)
    == "t -a: it conflicts with -b, which isn't another option"
  expect option_problem(`{"name": "-a", "resource": "vm"}`) == "t -a: vm isn't among the resources"
  expect option_problem(`{"name": "-a", "action": "creates"}`)
    == "t -a: an action or a prefix needs a resource"
  expect option_problem(`{"name": "-a", "separator": ""}`) == "t -a: the separator is empty"
  expect option_problem(`{"name": "-a", "takes": "nothing", "integer": true}`)
    == "t -a: it takes nothing, so it can't describe a value"
}

test "arguments that can't be told apart are refused" {
  expect argument_problem(`{"name": "A", "takes": "many"}, {"name": "B"}`)
    == "t c A: an argument takes one value, or many if it's the last"
  expect argument_problem(`{"name": "A"}, {"name": "B", "required": true}`)
    == "t c B: a required argument can't follow an optional one"
  expect argument_problem(`{"name": "A", "repeatable": true}`)
    == "t c A: aliases, conflicts, repeatable and means are only for options"
}
