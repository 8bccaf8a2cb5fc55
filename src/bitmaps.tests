test "a bitmap gives back the places that were added" (places: Set<Place>) {
  var bitmap = List.filled(1024, u64(0)), found = List<Place>()
  add_all(edit bitmap, places.keys())
  append_places(bitmap, 0, edit found)
  expect found == places.keys().sorted() and count(bitmap) == places.size
  expect found.all(place => has(bitmap, place) and has(bitmap, place ^ 1) == places.has(place ^ 1))
}
