fn shared(a: [Int], b: [Int]) -> List<Int> {
  var found = List<Int>()
  each_shared(a, b, (in_a, in_b) => {
    expect a[in_a] == b[in_b]
    found.push(a[in_a])
  })

  found
}

fn ascending(numbers: [u8]) -> List<Int> { Set.of(numbers).map(number => Int(number)).sorted() }

test "it finds just the numbers that are in both lists" (first: List<u8>, second: List<u8>) {
  a = ascending(first)
  b = ascending(second)
  expect shared(a, b) == a.filter(number => b.has(number))
}

test "a number is found at any distance" {
  evens = List.filled_by(100, half => 2 * half)
  for number in -1..202 {
    expected = evens.filter(even => even == number)
    expect shared([number], evens) == expected and shared(evens, [number]) == expected
  }
}

test "comparing by blocks keeps just the shared numbers, at any density" {
  stride = each(1, 2, 7, 47, 48, 49, 500)
  others = List.filled_by(each(0, 15, 16, 17, 32, 400), third => u16(3 * third))
  var numbers = List.filled_by(1300 / stride + 1, step => u16(step * stride + 1))
  expected = numbers.filter(number => number % 3 == 0 and number < 3 * others.size)
  retain_shared(edit numbers, others)
  expect numbers == expected
}

test "comparing by blocks finds a number at any distance" {
  evens = List.filled_by(200, half => u16(2 * half))
  for number in 0..403 {
    var numbers: List<u16> = [u16(number)]
    retain_shared(edit numbers, evens)
    expect numbers == evens.filter(even => even == number)
  }
}
