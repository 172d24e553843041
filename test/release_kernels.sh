#!/bin/sh
# Releases and runs each program in test/kernels, in a project that adds the package as README.md
# says. They all say `must not panic`, which is harder to show of an added package than of the same
# files inside this folder.
set -eu

package=$PWD
project=$(mktemp -d)
trap 'rm -rf "$project"' EXIT
cd "$project"
stet new . tool empty
stet add "$package" cpu/regframe

for kernel in "$package"/test/kernels/*.stet; do
  echo "releasing $(basename "$kernel")"
  sed 's|^import regframe|import cpu/regframe|' "$kernel" > src/main.stet
  stet release
  out/main
done
