#!/bin/sh
# Checks tutorials with very many variables among their arguments, braces that give up, fences that
# are left open, or lines in one substitution.
set -eu

project=$(cd "$(dirname "$0")/.." && pwd)
mkdir site

cat > site/loops.md <<'END'
```sh
QUIET=
for a in {1..100}; do for b in {1..100}; do for c in {1..5}; do
  VM=$a-$b-$c
  cloud vm create $QUIET "$VM" || { cloud vm delete "$VM"; exit 1; }
  if [ $VM != 100-100-5 ]; then cloud vm delete "${VM:?}"; fi
done; done; done
```
END

{
  printf '```sh\nE= VM=web\ncloud vm start "$VM" now'
  seq 50000 | sed 's/.*/ $E/' | tr -d '\n'
  printf '\ncloud vm list --group "${G:-$(\n'
  seq 50000 | sed 's/.*/  cat |/'
  printf 'cat)}"\n```\n'
} > site/long.md

{
  seq 50000 | awk '{ print $1 ". ```console\n        $ cloud login" }'
  printf '1. ```sh\n   cloud --x\n   ```\n'
} > site/items.md

code=0
"$PROGRAM" --tool "$project/examples/cloud.json" site > out 2> err || code=$?
[ "$code" = 1 ]
echo '4 findings; checked 50006 commands in 3 tutorials' > expected
tr -d , < err | diff expected -
diff - out <<'END'
site/items.md:100002:10: cloud has no option --x [unknown-option]
site/long.md:3:16: vm "web" was never created [never-created]
site/long.md:3:22: cloud vm start doesn't expect the argument now [unexpected]
site/loops.md:5:26: vm "100-100-5" is billable, and is never deleted [left-behind]
END
