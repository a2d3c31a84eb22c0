#!/bin/sh
# Checks a site of a thousand tutorials, each of which has 2^40 paths through its tabs.
set -eu

project=$(cd "$(dirname "$0")/.." && pwd)

# One tab of the last group makes a machine by another name.
for step in $(seq 40); do
  other=vm$step
  [ "$step" != 40 ] || other=stray
  cat <<END
=== "Left $step"

    ~~~sh
    cloud vm create vm$step \\
      --size small
    ~~~

=== "Right $step"

    ~~~sh
    cloud vm create $other --cpus 2
    ~~~

~~~console
\$ cloud vm delete vm$step
cloud deleted it
~~~

END
done > tutorial.md

mkdir site
for number in $(seq 1000); do cp tutorial.md "site/$number.md"; done

code=0
"$PROGRAM" --tool "$project/examples/cloud.json" site > out 2> err || code=$?
[ "$code" = 1 ]
echo '2000 findings; checked 120000 commands in 1000 tutorials' > expected
tr -d , < err | diff expected -
cut -d: -f2- out | sort -u > kinds
diff - kinds <<'END'
713:21: vm "stray" is billable, and is never deleted (tabs: Right 40) [left-behind]
717:19: vm "vm40" was never created (tabs: Right 40) [never-created]
END
