import ./testing { command_count, findings_in, script }

const skip = "<!-- doccheck: skip -->"

test "an indented block uses up a skip" {
  source = "{skip}\n\n    cloud vm create old\n\nNow run this:\n\n"
    + script("cloud vm create web --szie small")
  expect findings_in(source) == [
    `8:17: vm "web" is billable, and is never deleted [left-behind]`,
    "8:21: cloud vm create has no option --szie; did you mean --size? [unknown-option]",
  ]
  expect command_count(source) == 1
}

test "a fence that's left open ends at the next item of its list" {
  source = """
    1. Save this:

       ```json
       \{}

    2. Run this:

       ```sh
       cloud vm create web --szie small
       ```
    """
  expect findings_in(source) == [
    `9:20: vm "web" is billable, and is never deleted [left-behind]`,
    "9:24: cloud vm create has no option --szie; did you mean --size? [unknown-option]",
  ]
  expect command_count(source) == 1
}
