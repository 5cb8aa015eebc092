#!/bin/sh
# Adds the library to another project, as a user would, and runs the library's demo there.
set -eu

library=$(cd "$(dirname "$0")/.." && pwd)
scratch=$(mktemp -d)
trap 'rm -rf "$scratch"' EXIT

stet new "$scratch/user" tool empty
cd "$scratch/user"
stet add "$library" volunteers/objection_periods
sed 's|^import objection_periods|import volunteers/objection_periods|' \
  "$library/demo/library.stet" > src/demo.stet
stet test src/demo.stet
