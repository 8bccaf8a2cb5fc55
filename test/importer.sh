#!/bin/sh
# Follows the README's first program, and then releases it. A user's release has to prove any
# `proved require` in the package again, and can fail where the package's own proofs pass.
set -e
package=$PWD
work=$(mktemp -d)
trap 'rm -rf "$work"' EXIT
cd "$work"

# Prints the README's fenced block in this language.
shown() {
  sed -n "/^\`\`\`$1\$/,/^\`\`\`\$/p" "$package/README.md" | grep -v '^```'
}

eval "$(shown sh | sed 's|PATH/TO/THIS/FOLDER|"$package"|')"
shown stet > src/main.stet
expected=$(shown text)
test "$(stet run)" = "$expected"

cat > src/main.tests <<'END'
test "the example prints a page and the next, however many cards match"
    with Evidence = Index.new() {
  var batch = Batch.new()
  for id in 0..each(20, 21, 300) { batch.put(id, "card {id}") }
  textindex.publish(Evidence, batch)
  print_best_first(Evidence.view(), "card")
  ids = Console.print.calls.filter_map(call => (try call.args.t.cut_text(": card ").1).to_int())
  expect ids == List.filled_by(20, id => id)
}
END
stet release
test "$(out/main)" = "$expected"
