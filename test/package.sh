#!/bin/sh
# Adds the library to another project, as a user would, and runs the library's demo and a caller's
# tests there.
set -eu

library=$(cd "$(dirname "$0")/.." && pwd)
scratch=$(mktemp -d)
trap 'rm -rf "$scratch"' EXIT

stet new "$scratch/user" tool empty
cd "$scratch/user"
stet add "$library" volunteers/objection_periods
for file in demo/library.stet test/caller/catalogs.stet test/caller/quorums.stet; do
  copy=src/$(basename "$file")
  sed 's|^import objection_periods|import volunteers/objection_periods|' "$library/$file" > "$copy"
  stet test "$copy"
done

# Checks that a caller's statement is refused, with that error, and so never gets its `quorum`.
refuses() {
  cat > src/misuse.stet <<END
import volunteers/objection_periods { Headcount, Name, Quorum }

fn main() {
  team = Name.of("core") else panic("that's a name")
  $2
  Console.print("got a quorum of {quorum.team}")
}
END
  if stet run src/misuse.stet > said 2>&1 || ! grep -q "misuse.stet:5:.*$1" said; then
    echo "this wasn't refused with $1: $2"
    cat said
    exit 1
  fi
}

refuses type-mismatch 'quorum = Quorum { team, needs: Headcount.of(0) }'
refuses type-mismatch 'quorum = Quorum { team, needs: Headcount.of(-3) }'
refuses type-mismatch 'quorum = Quorum { ..Quorum.all_of(team), needs: Headcount.of(0) }'
