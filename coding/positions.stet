// A set of shards' positions, which can count its members in any range at once.

import ./field

// Every position is below `domain`, a power of two. ranks[p] counts the members below p.
pub type Positions { pub readonly members: List<u32>, ranks: List<u32> }

pub fn Positions.new(domain: Int, is_member: fn(Int) -> Bool) -> Positions {
  require domain.is_power_of_two(), domain <= field.point_count

  var ranks = List<u32>.filled(domain + 1, 0)
  for position in 0..domain {
    ranks[position + 1] = ranks[position] + u32(is_member(position))
  }

  var members = List<u32>.filled(ranks[domain], 0)
  for position in 0..domain {
    if ranks[position + 1] > ranks[position] { members[ranks[position]] = u32(position) }
  }

  Positions { members, ranks }
}

pub fn Positions.domain(self) -> Int { @ranks.size - 1 }

pub fn Positions.size(self) -> Int { @members.size }

// One more than the last member, or 0 if there are none.
pub fn Positions.end(self) -> Int {
  if @members.last() is some(last) { last + 1 } else { 0 }
}

// How many members are below this position. For a member, that's its index in `members`.
pub fn Positions.rank(self, position: Int) -> Int { @ranks[position] }

pub fn Positions.has(self, position: Int) -> Bool { @has_any(position, position + 1) }

pub fn Positions.has_any(self, start: Int, end: Int) -> Bool { @ranks[end] > @ranks[start] }

pub fn Positions.complement(self) -> Positions {
  Positions.new(@domain(), position => not @has(position))
}
