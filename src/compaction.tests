test first_to_merge {
  [1, 1, 1, 1, 1, 1, 1, 1]           => none
  [1, 1, 1, 1, 1, 1, 1, 1, 1]        => 0
  [99, 1, 1, 1, 1, 1, 1, 1, 1]       => 1
  [256, 128, 64, 32, 16, 8, 4, 2, 1] => none
}

test "ten thousand equal files stay few, and aren't rewritten often" {
  var sizes = List<Size>(), rewritten = 0
  for _ in 0..10_000 {
    sizes.push(1)
    if first_to_merge(sizes) is some(first) {
      total = sizes.split_off(first).sum()
      sizes.push(total)
      rewritten += total
    }

    expect sizes.size <= 14
  }

  expect rewritten <= 10 * 10_000
}
