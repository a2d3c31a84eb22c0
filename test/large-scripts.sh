#!/bin/sh
# Checks scripts that have 2^40 paths through their branches, run a hundred thousand steps, or nest
# very deeply.
set -eu

project=$(cd "$(dirname "$0")/.." && pwd)
mkdir site

# One branch of the last statement makes a machine too many.
{
  echo '```sh'
  echo 'make() { for n in {1..3}; do cloud vm create "$1-$n"; done; }'
  for step in $(seq 40); do
    echo "if [ -f $step ]; then make vm$step"
    echo "else make vm$step; $([ "$step" != 40 ] || echo 'cloud vm create stray;') fi"
    echo "for n in \$(seq 1 3); do cloud vm delete vm$step-\$n; done"
  done
  echo '```'
} > branches.md
for number in $(seq 100); do cp branches.md "site/$number.md"; done

cat > site/loops.md <<'END'
```sh
for a in {1..100}; do for b in {1..100}; do for c in {1..10}; do
  cloud vm create $a-$b-$c
  if [ $a-$b-$c != 100-100-10 ]; then cloud vm delete $a-$b-$c; fi
done; done; done
```
END

{
  echo '```sh'
  echo 'f20001() { cloud vm create "$1"; }'
  seq 20000 | awk '{ print "f" $1 "() { f" $1 + 1 " $1; }" }'
  seq 20000 | sed 's/.*/if true; then for n in deep; do/'
  echo 'f1 $n'
  seq 20000 | sed 's/.*/done; fi/'
  echo '```'
} > site/deep.md

code=0
"$PROGRAM" --tool "$project/examples/cloud.json" site > out 2> err || code=$?
[ "$code" = 1 ]
echo '102 findings; checked 4203 commands in 102 tutorials' > expected
tr -d , < err | diff expected -
cut -d: -f2- out | LC_ALL=C sort -u > kinds
diff - kinds <<'END'
121:33: vm "stray" is billable, and is never deleted (branches: line 121) [left-behind]
2:28: vm "deep" is billable, and is never deleted [left-behind]
3:19: vm "100-100-10" is billable, and is never deleted [left-behind]
END
