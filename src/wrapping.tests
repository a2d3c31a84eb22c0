// Substitutions that take more than one line.
import ./testing { command_count, findings_in, script }

test "a resource or its container can be named by a wrapped substitution" {
  source = script("""
    SUFFIX=$(date +%s |
      cut -c 5-)
    cloud vm create "web-$SUFFIX"
    G=$(whoami \\
      | tr A-Z a-z)
    cloud group create "$G"
    cloud vm create db --group "$G"
    cloud group delete "$G"
    """)
  expect findings_in(source)
    == [`4:17: vm "web-$(date +%s | cut -c 5-)" is billable, and is never deleted [left-behind]`]
  expect command_count(source) == 4
}
