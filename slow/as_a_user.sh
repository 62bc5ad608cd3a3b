#!/bin/sh
# Adds the package to a new program, as README.md says, and proves that program. A user's `stet add`
# and `stet prove` check the package's proofs again, and can refuse one that passes here. Run it
# from the package's folder. It takes a few minutes.
set -e
package=$(pwd)
program=$(mktemp -d)
trap 'rm -rf "$program"' EXIT
cd "$program"

stet new . tool empty > /dev/null
rm -f src/main.tests
sed -n '/^```stet$/,/^```$/p' "$package/README.md" | sed '/^```/d' > src/main.stet
sed -n '/^```text$/,/^```$/p' "$package/README.md" | sed '/^```/d' > expected.txt

stet add "$package" kitchen/leftovers > added.txt 2>&1 || { cat added.txt; exit 1; }
cat added.txt
if grep -E 'error|unproved guard|may not terminate' added.txt; then exit 1; fi

stet prove --thorough
stet run src/main.stet | diff expected.txt -
