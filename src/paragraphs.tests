import ./testing { findings_in, script }

const stale = script("cloud vm list --wide")

test "a phrase that announces output can be wrapped" {
  expect findings_in("The output is similar to\nthe following:\n\n{script("cloud is ready")}") == []
}

test "an instruction can be wrapped" {
  expect findings_in("Run this to print the\noutput like a table:\n\n{stale}")
    == ["5:15: cloud vm list has no option --wide [unknown-option]"]
}

test "a heading or a list item isn't part of the sentence after it" {
  source = """
    ## Run it
    The output
    looks like this:

    ```bash
    cloud is ready
    ```

    - The output will be long
    - List the
      machines:

      ```bash
      cloud vm list --wide
      ```
    """
  expect findings_in(source) == ["14:17: cloud vm list has no option --wide [unknown-option]"]
}
