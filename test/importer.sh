#!/bin/sh
# Releases the README's example as a program of its own. A user's release has to prove any
# `proved require` in the package again, and can fail where the package's own proofs pass.
set -e
package=$PWD
work=$(mktemp -d)
trap 'rm -rf "$work"' EXIT
cd "$work"

stet new user tool empty
cd user
stet add "$package" debate/textindex
echo '  may use tasks' >> package.stet
sed -n '/^```stet/,/^```$/p' "$package/README.md" | grep -v '^```' > src/main.stet
stet release

test "$(out/main)" = "0: A carbon tax cuts emissions.
1: The tax hurts cafés, and carbon leaks.
2 of 2 cards
0 (1.14): A carbon tax cuts emissions.
1 (0.82): The tax hurts cafés, and carbon leaks."
