#!/bin/sh
# Runs the built program on README.md's tutorial and the longer example, with a full disk, and on a
# tutorial that tries to run things.
set -eu

project=$(cd "$(dirname "$0")/.." && pwd)
cp -R "$project/examples" .

sed -n '/^````markdown$/,/^````$/p' "$project/README.md" | sed '1d;$d' > tutorial.md
echo '$ tmp/main --tool examples/cloud.json tutorial.md' > out
code=0
"$PROGRAM" --tool examples/cloud.json tutorial.md >> out 2>&1 || code=$?
[ "$code" = 1 ]
sed -n '/^```console$/,/^```$/p' "$project/README.md" | sed '1d;$d' | diff - out

code=0
"$PROGRAM" --tool examples/cloud.json examples > out 2> err || code=$?
[ "$code" = 1 ]
diff - out <<'END'
examples/web-server.md:14:11: cloud vm create has no option --szie; did you mean --size? [unknown-option]
examples/web-server.md:21:25: vm "web" is billable, and is never deleted (tabs: Windows) [left-behind]
examples/web-server.md:22:22: network "frontend" was never created (tabs: Windows) [never-created]
examples/web-server.md:23:18: --size can't be "tiny"; choose from small, medium, large [invalid-value]
examples/web-server.md:29:36: bucket "site" isn't created until line 31 [out-of-order]
examples/web-server.md:40:22: vm "web" was deleted on line 39 (tabs: Linux) [already-deleted]
END
echo '6 findings; checked 9 commands in 1 tutorial' | diff - err

code=0
"$PROGRAM" --tool examples/cloud.json examples > /dev/full 2> err || code=$?
[ "$code" = 2 ]
grep -q 'the report is incomplete' err

printf '#!/bin/sh\ntouch ran\n' > cloud
chmod +x cloud
cat > trap.md <<'END'
```sh
touch ran
./cloud login -o "$(touch ran)" > ran
```
END
"$PROGRAM" --tool examples/cloud.json trap.md
[ ! -e ran ]
