#!/bin/sh
# Releases the README's example as a program of its own. A user's release has to prove any
# `proved require` in the package again, and can fail where the package's own proofs pass.
set -e
package=$PWD
work=$(mktemp -d)
trap 'rm -rf "$work"' EXIT
cd "$work"

stet new user tool empty
cd user
stet add "$package" debate/textindex
echo '  may use tasks' >> package.stet
sed -n '/^```stet/,/^```$/p' "$package/README.md" | grep -v '^```' > src/main.stet
cat > src/main.tests <<'END'
test "the example prints a page and the next, however many cards match"
    with Evidence = Index.new() {
  var batch = Batch.new()
  for id in 0..each(20, 21, 300) { batch.put(id, "card {id}") }
  textindex.publish(Evidence, batch)
  print_best_first(Evidence.view(), "card")
  ids = Console.print.calls.filter_map(call => (try call.args.t.cut_text(": card ").1).to_int())
  expect ids == List.filled_by(20, id => id)
}
END
stet release

test "$(out/main)" = "0: A carbon tax cuts emissions.
1: The tax hurts cafés, and carbon leaks.
2 of 2 cards
0 (1.14): A carbon tax cuts emissions.
1 (0.82): The tax hurts cafés, and carbon leaks."
