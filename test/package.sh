#!/bin/sh
# Adds the library to another project, as a user would, and runs the library's demo and a caller's
# tests there.
set -eu

library=$(cd "$(dirname "$0")/.." && pwd)
scratch=$(mktemp -d)
trap 'rm -rf "$scratch"' EXIT

stet new "$scratch/user" tool empty
cd "$scratch/user"
stet add "$library" volunteers/objection_periods
for file in demo/library.stet test/caller/quorums.stet; do
  copy=src/$(basename "$file")
  sed 's|^import objection_periods|import volunteers/objection_periods|' "$library/$file" > "$copy"
  stet test "$copy"
done
