import ./testing { findings_in, group, script }

fn comment(text: Str) -> Text { "<!-- doccheck: {text} -->\n" }

test "a tab with no commands can say what it does" {
  start = group([
    ("CLI", script("cloud vm create a")),
    ("Console", "Click Create. {comment("creates vm a")}"),
  ])
  expect findings_in(start + script("cloud vm start a") + comment("deletes vm a")) == []
  expect findings_in(comment("creates vm a"))
    == [`1:27: vm "a" is billable, and is never deleted [left-behind]`]
  expect findings_in(comment("uses vm a")) == [`1:24: vm "a" was never created [never-created]`]
}

test "what's assumed can be used, and needn't be deleted" {
  start = comment("assumes vm a in group g")
  expect findings_in(start + script("cloud vm start a -g g")) == []
  expect findings_in(start + script("cloud group delete g\ncloud vm start a -g g")).size == 2
}

test "a resource can be kept on purpose, by the readers who see the comment" {
  create = script("cloud vm create a")
  keep = comment("keeps vm a")
  expect findings_in(each(keep + create, create + keep)) == []
  expect findings_in(create + group([("Next", keep), ("Stop", "")]))
    == [`2:17: vm "a" is billable, and is never deleted (tabs: Stop) [left-behind]`]
}

test "skip hides only the next block" {
  expect findings_in(comment("skip") + "This fails:\n" + script("cloud --x") + script("cloud --y"))
    == ["7:7: cloud has no option --y [unknown-option]"]
}

test "a block in a tab of output uses up a skip" {
  expect findings_in(comment("skip") + group([("Output", script("a"))]) + script("cloud --y"))
    == ["10:7: cloud has no option --y [unknown-option]"]
}

test "a directive with a mistake is reported" {
  (text, message) = each(
    ("creates mv a", "mv isn't among the resources"),
    ("creates vm a in bucket b", "vm isn't inside bucket"),
    (each("", "makes vm a", "creates vm", "creates vm a on group g", "creates vm 'a"), forms),
  )
  expect findings_in(comment(text)) == ["1:6: {message} [directive]"]
  expect findings_in("<!-- creates mv a -->") == []
}

test "a comment is in the tab that's around it, even if the tab is all on one line" {
  first = `<Tab title="A">Click. <!-- doccheck: creates vm a --></Tab>`
  expect findings_in("<Tabs>{first}<Tab title=\"B\"></Tab></Tabs>\n{script("cloud vm delete a")}")
    == [`3:17: vm "a" was never created (tabs: B) [never-created]`]
}

test "assuming something in a machine doesn't excuse the tutorial from deleting the machine" {
  expect findings_in(script("cloud vm create a") + comment("assumes snapshot s in vm a"))
    == [`2:17: vm "a" is billable, and is never deleted [left-behind]`]
}
