fn shared(a: [Int], b: [Int]) -> List<Int> {
  var found = List<Int>()
  each_shared(a, b, (in_a, in_b) => {
    expect a[in_a] == b[in_b]
    found.push(a[in_a])
  })

  found
}

fn ascending(numbers: [u8]) -> List<Int> { Set.of(numbers).map(number => Int(number)).sorted() }

test "it finds just the numbers that are in both lists" (first: List<u8>, second: List<u8>) {
  a = ascending(first)
  b = ascending(second)
  expect shared(a, b) == a.filter(number => b.has(number))
}

test "a number is found at any distance" {
  evens = List.filled_by(100, half => 2 * half)
  for number in -1..202 {
    expected = evens.filter(even => even == number)
    expect shared([number], evens) == expected and shared(evens, [number]) == expected
  }
}
