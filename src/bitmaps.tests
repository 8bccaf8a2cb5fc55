test "packing keeps the chosen bits, in order" (bits: u64, chosen: u64, is_inverted: Bool) {
  kept = if is_inverted { ~chosen } else { chosen }
  var expected: u64 = 0, next = 0
  for at in 0..64 {
    if ((kept >> at) & 1) == 0 { continue }
    expected |= ((bits >> at) & 1) << next
    next += 1
  }

  expect Packer.new(kept).pack(bits) == expected
}

test "a bitmap gives back the places that were added" (places: Set<Place>) {
  var bitmap = List.filled(1024, u64(0)), found = List<Place>()
  add_all(edit bitmap, places.keys())
  each_place(bitmap, place => found.push(place))
  expect found == places.keys().sorted() and count(bitmap) == places.size
  expect found.all(place => has(bitmap, place) and has(bitmap, place ^ 1) == places.has(place ^ 1))
}
