test multiply {
  65_536, 65_536 => 1
  256, 256       => 65_536
  0, 65_536      => 0
}

test block_size_for {
  1      => 1
  2      => 2
  3      => 4
  32_769 => 65_536
  65_536 => 65_536
}

test "every element but zero has an inverse" {
  for a in 1..prime { expect multiply(u32(a), inverse(u32(a))) == 1 }
}

test "no two shards share a point, and none sits at zero" {
  var is_taken = List.filled(prime, false)
  is_taken[0] = true
  for position in 0..point_count {
    expect not is_taken[point(position)]
    is_taken[point(position)] = true
  }
}

test "the two halves of a block are the square roots of its point" {
  for block in 0..point_count / 2 {
    expect multiply(point(2 * block), point(2 * block)) == point(block)
    expect add(point(2 * block), point(2 * block + 1)) == 0
  }
}

test "each power of a point is the one before times the point" (position: u16, exponent: i16) {
  expect point_power(position, 0) == 1
  expect point_power(position, Int(exponent) + 1)
    == multiply(point_power(position, exponent), point(position))
}
