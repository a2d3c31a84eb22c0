#!/bin/sh
# Checks tutorials that capture a hundred thousand ids, or forty whose resources differ by tab.
set -eu

project=$(cd "$(dirname "$0")/.." && pwd)
mkdir site

# Every machine has the same name, and the first one's id is used after the last is deleted.
cat > site/loops.md <<'END'
```sh
FIRST=$(cloud vm create web); cloud vm delete $FIRST
for a in {1..100}; do for b in {1..100}; do for c in {1..10}; do
  ID=$(cloud vm create web)
  cloud vm delete $ID
done; done; done
cloud vm start $FIRST
```
END

# One list has every id but the last.
{
  for step in $(seq 40); do
    printf '<Tabs>\n<Tab title="Left %s">\n```sh\nNAME=left%s\n```\n</Tab>\n' "$step" "$step"
    printf '<Tab title="Right %s">\n```sh\nNAME=right%s\n```\n</Tab>\n</Tabs>\n' "$step" "$step"
    printf '```sh\nID%s=$(cloud vm create $NAME)\n```\n' "$step"
  done
  printf '```sh\nALL="%s"\n' "$(seq 39 | sed 's/^/$ID/' | tr '\n' ' ')"
  printf 'for id in $ALL; do cloud vm start $id; done\ncloud vm delete $ALL\n```\n'
} > site/tabs.md

code=0
"$PROGRAM" --tool "$project/examples/cloud.json" site > out 2> err || code=$?
[ "$code" = 1 ]
echo '3 findings; checked 47 commands in 2 tutorials' | diff - err
diff - out <<'END'
site/loops.md:7:16: vm "web" was deleted on line 2 [already-deleted]
site/tabs.md:599:24: vm "left40" is billable, and is never deleted (tabs: Left 40) [left-behind]
site/tabs.md:599:24: vm "right40" is billable, and is never deleted (tabs: Right 40) [left-behind]
END
