#!/bin/sh
# Copies README.md's first example, as it stands, into a new project that adds the package. It has
# to print what the comments after its `Console.print` calls say.
set -eu

package=$PWD
project=$(mktemp -d)
trap 'rm -rf "$project"' EXIT
cd "$project"
stet new . tool empty
stet add "$package" cpu/regframe

awk '/^```/ { if (inside) exit; inside = 1; next } inside' "$package/README.md" > src/main.stet
sed -n 's|.*Console\.print(.*)  // ||p' src/main.stet > expected.txt
test -s expected.txt
stet run src/main.stet > printed.txt
diff expected.txt printed.txt
