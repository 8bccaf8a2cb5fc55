fn merge(count: Size, bytes: Int) -> Cost { Cost { count, bytes } }
fn rewrite(bytes: Int) -> Cost { Cost { count: 1, bytes } }

test "the merge that copies least for each segment removed goes first, and a new one wins a tie" {
  expect choose(merge(4, 300), [merge(2, 101), merge(3, 199)], none) == :stopped(1)
  expect choose(merge(4, 300), [merge(2, 100)], none) == :new_merge
}

test "any merge goes before a rewrite, even one that has nothing left to copy" {
  expect choose(merge(4, 1000), [rewrite(0)], rewrite(1)) == :new_merge
  expect choose(none, [rewrite(0), merge(4, 1000)], rewrite(1)) == :stopped(1)
}

test "the rewrite that copies least goes first, and a stopped one wins a tie" {
  expect choose(none, [rewrite(30)], rewrite(29)) == :new_rewrite
  expect choose(none, [rewrite(31), rewrite(30), rewrite(30)], rewrite(30)) == :stopped(1)
}

expect choose(none, [], none) is none
