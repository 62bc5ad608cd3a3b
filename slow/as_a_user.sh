#!/bin/sh
# Adds the package to a new program, as README.md says, and proves it there. That checks the
# package's proofs again, and can refuse one that passes here. Run it from the package's folder. It
# takes a few minutes.
set -e
package=$(pwd)
program=$(mktemp -d)
trap 'rm -rf "$program"' EXIT
cd "$program"

stet new . tool empty > /dev/null
rm -f src/main.tests
sed -n '/^```stet$/,/^```$/p' "$package/README.md" | sed '/^```/d' > src/main.stet
sed -n '/^```text$/,/^```$/p' "$package/README.md" | sed '/^```/d' > expected.txt

stet add "$package" kitchen/leftovers > added.txt 2>&1 || { cat added.txt; exit 1; }
cat added.txt
if grep -E 'error|unproved guard|may not terminate' added.txt; then exit 1; fi

# A program has to prove each `proved require` of a `pub` function, and with it most of the package.
# So those functions are `internal`, and this program should have nothing to prove.
stet prove > proved.txt 2>&1 || { cat proved.txt; exit 1; }
if grep '^Proved' proved.txt; then exit 1; fi

stet prove deps
stet run src/main.stet | diff expected.txt -
