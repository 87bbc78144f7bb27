import random

// The first lanes are those whose halves are at the ends of their range.
fn random_lanes(edit rng: random.Rng) -> Lanes {
  var lanes = [i32(0); count]
  for edit lane in lanes { lane = i32.wrap(rng.next()) }
  lanes[..6].copy_from([0, -1, 0x7fff_ffff, 0x7fff_0000, -0x8000_0000, -0x7fff_0001])
  lanes
}

fn element_in(lane: i32) -> Int { (Int(lane) - 32_768).floor_mod(65_537) }

test "a product is right for every element" {
  var rng = random.new(1)
  for element in 0..65_537 {
    lanes = random_lanes(edit rng)
    for k, term in times(lanes, Factor(u32(element))) {
      expect Int(term).floor_mod(65_537) == element_in(lanes[k]) * element % 65_537
    }
  }
}

test "a product by a small number is right" (seed: u64, short: Multiplier, long: LongMultiplier) {
  var rng = random.new(seed)
  lanes = random_lanes(edit rng)
  for k, lane in lanes {
    expect (element_in(lane) * short - scaled(lanes, short)[k]) % 65_537 == 0
    expect (element_in(lane) * long - scaled_long(lanes, long)[k]) % 65_537 == 0
  }
}

test "lanes read back from a row" (lanes: Lanes) {
  var row = List<u8>.filled(3 * bytes, 0)
  store(edit row, bytes, lanes)
  expect load(row, bytes) == lanes
}
