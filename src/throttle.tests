test "each segment past the free backlog adds a little to the pause" {
  throttle = Throttle {}
  for backlog in throttle.free_backlog..throttle.max_backlog {
    expect 0s < throttle.pause(backlog + 1) - throttle.pause(backlog) < 5ms
  }
}

test "the largest options don't overflow" {
  throttle = Throttle { free_backlog: 0, max_backlog: 1 << 56, longest_pause: forever }
  expect throttle.pause(1 << 55) == throttle.longest_pause / 4
}
