import random

// Each row has the documents that leave no remainder by its divisor, shuffled.
test "it finds just the documents that are in every row, at any density" (seed: u64) {
  var rng = random.new(seed), finder = Finder.new()
  for _ in 0..4 {
    size = 1 + rng.below(1500)
    divisors = List.filled_by(1 + rng.below(3), _ => [1, 2, 3, 7, 40, 47, 90, 500][rng.below(8)])
    stored = divisors.map(divisor => {
      var list = List.filled_by(size.ceil_div(divisor), n => Place(n * divisor))
      rng.shuffle(edit list)
      var bitmap = List.filled(size.ceil_div(64), u64(0))
      bitmaps.add_all(edit bitmap, list)
      (list, bitmap)
    })

    var rows = List<Row>()
    for (list, bitmap) in stored {
      is_list = rng.below(3) > 0
      rows.push(Row {
        count: list.size,
        list: list[..if is_list { list.size } else { 0 }],
        bitmap: bitmap[..if is_list { 0 } else { bitmap.size }],
      })
    }

    sort(edit rows)
    all = List.filled_by(size, n => Place(n)).filter(n => divisors.all(divisor => n % divisor == 0))
    start = rng.below(size)
    end = start + 1 + rng.below(1 + rng.below(size - start))
    finder.find(rows, start, end, size)
    expect finder.places.sorted() == all.filter(place => start <= place < end)

    deleted = List.filled(rng.below(size / 64 + 1), u64(0x5555_5555_5555_5555))
    expect finder.count(rows, deleted, size) == all.count(n => n >= 64 * deleted.size or n % 2 == 1)
  }
}
