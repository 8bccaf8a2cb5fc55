test "comparing by blocks keeps just the shared numbers, at any density" {
  stride = each(1, 2, 7, 47, 48, 49, 500)
  others = List.filled_by(each(0, 15, 16, 17, 32, 400), third => u16(3 * third))
  var numbers = List.filled_by(1300 / stride + 1, step => u16(step * stride + 1))
  expected = numbers.filter(number => number % 3 == 0 and number < 3 * others.size)
  retain_shared(edit numbers, others)
  expect numbers == expected
}

test "comparing by blocks finds a number at any distance" {
  evens = List.filled_by(200, half => u16(2 * half))
  for number in 0..403 {
    var numbers: List<u16> = [u16(number)]
    retain_shared(edit numbers, evens)
    expect numbers == evens.filter(even => even == number)
    expect has(evens, u16(number)) == (numbers.size == 1)
  }
}
