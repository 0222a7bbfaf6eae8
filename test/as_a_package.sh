#!/bin/sh
# Adds the package to a new program, with no trust and no grants, and runs README.md's example. A
# package has stricter rules than the project's own code, and no other check applies them.
set -e
package=$(pwd)
program=$(mktemp -d)
trap 'rm -rf "$program"' EXIT
cd "$program"
stet new . tool empty
stet add "$package" pond/fragment_counter
rm -f src/main.tests

# Prints the lines of README.md's code block in a language.
block() { sed -n "/^\`\`\`$1\$/,/^\`\`\`\$/p" "$package/README.md" | grep -v '^```'; }
block stet > src/main.stet
block text > shown
stet run src/main.stet > printed
diff shown printed

# The program has no claims, so it shouldn't have to wait minutes for the package's proofs.
stet prove --time-limit 60 > proved 2>&1 || { cat proved; exit 1; }
if grep 'Proved.*claims' proved; then exit 1; fi
