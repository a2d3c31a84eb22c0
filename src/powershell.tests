import ./testing { command_count, findings_in }

// The commands begin on line 2.
fn in_powershell(commands: Str) -> List<Text> { findings_in("```powershell\n{commands}\n```") }

test "a backtick continues a line, and a backslash is ordinary" {
  expect in_powershell("cloud bucket copy C:\\a\\ \"C:\\`\"b\\\" `\n  --x")
    == ["3:3: cloud bucket copy has no option --x [unknown-option]"]
  expect in_powershell("cloud login \\\n  -q")
    == ["2:13: cloud login doesn't expect the argument \\ [unexpected]"]
}

test "variables are followed" {
  assignment = each(`$vm = "a"`, `$vm='a'`, `$vm= "a"`, `$x = "a"; $env:vm = $x`)
  expect in_powershell("{assignment}\ncloud vm create {each("$vm", "$env:vm")}\ncloud vm delete a")
    == []
}

test "a command whose result is assigned is checked" {
  expect in_powershell("$f = cloud login --x\ncloud login -o $f")
    == ["2:18: cloud login has no option --x [unknown-option]"]
}

test "a session has PowerShell's prompts" {
  prompt = each("PS>", "PS C:\\Users\\ann>")
  expect findings_in("```{each("console", "pwsh")}\n{prompt} cloud login `\n>> --x\ncloud --y\n```")
    == ["3:4: cloud login has no option --x [unknown-option]"]
}

test "a block comment isn't commands" {
  expect in_powershell("<#\ncloud --x isn't run\n#> cloud login") == []
}

test "a block's closing brace isn't part of the word before it" {
  expect in_powershell("if ($a) \{ cloud login {each("-q", "-o 'id'", "-o \{format}")}}") == []
}

test "PowerShell's braces that throw excuse no step, and are still taken to run" {
  source = """
    ```powershell
    $vmName = "web"
    cloud vm start $VMNAME || \{ cloud vm delete old; throw "no machine" }
    cloud vm create $vmname `
      --flavor big --cpus 2 --size small
    cloud vm delete web
    ```
    """
  expect findings_in(source) == [
    `3:16: vm "web" isn't created until line 4 [out-of-order]`,
    `3:45: vm "old" was never created [never-created]`,
    `5:3: --flavor is deprecated: use --size [deprecated]`,
    `5:25: --size can't be used with --cpus [conflict]`,
  ]
  expect command_count(source) == 4
}
