#!/bin/sh
# Runs the built program, $PROGRAM, on the demo and with the real clock.
set -eu

demo=$(cd "$(dirname "$0")/../demo" && pwd)
scratch=$(mktemp -d)
trap 'rm -rf "$scratch"' EXIT
cd "$scratch"

"$PROGRAM" "$demo/catalog.json" --today 2027-01-07 > out
diff "$demo/2027-01-07.txt" out

# Without --today, it's today at UTC-12. The report is made on both sides, in case the date turns.
day=$(date -u -d '3 days ago' +%F)
cat > recent.json <<END
{"reviewers": [{"name": "bob", "teams": ["legal"],
                "free_days": ["mon", "tue", "wed", "thu", "fri", "sat", "sun"]}],
 "kinds": [{"name": "listing", "available_days": 9, "quorums": [{"team": "legal", "needs": 1}]}],
 "proposals": [{"id": "1", "kind": "listing", "app": "a", "authors": ["ann"], "announced": "$day"}],
 "outsiders": ["ann"]}
END
"$PROGRAM" recent.json --today "$(date -u -d '12 hours ago' +%F)" > before
TZ=Pacific/Kiritimati "$PROGRAM" recent.json > out
"$PROGRAM" recent.json --today "$(date -u -d '12 hours ago' +%F)" > after
cmp -s before out || diff after out

code=0
"$PROGRAM" recent.json > /dev/full 2> err || code=$?
test "$code" = 3
grep -q 'the output is incomplete' err

code=0
"$PROGRAM" recent.json --for bob > /dev/full 2> err || code=$?
test "$code" = 3
grep -q 'the output is incomplete' err
