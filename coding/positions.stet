// A set of shards' positions, which can count its members in any range at once.

import ./field

// Every position is below `domain`, a power of two. ranks[p] counts the members below p.
pub type Positions { pub readonly members: List<u32>, ranks: List<u32> }
  claim every member in @members { member < field.point_count }
  claim every j in 0..@members.size {
    every i in 0..j { @members[i] < @members[j] }
  }

// Picks from the positions below `end`. The domain is the smallest that holds all of those.
pub fn Positions.new(end: Int, is_member: pure fn(Int) -> Bool) -> Positions {
  require 1 <= end <= field.point_count
  claim every member in result.members { member < end and is_member(member) }
  claim every position in 0..end {
    if is_member(position) { result.members.has(u32(position)) }
  }

  claim result.members.size == range_list(0, end).count(position => is_member(position))

  // Counting first keeps the list from growing past what the memory budget allows for.
  var count = 0
  for position in 0..end { count += Int(is_member(position)) }

  ranks = List<u32>.filled(field.block_size_for(end) + 1, 0)
  var positions = Positions { members: [], ranks }
  positions.members.reserve(count)
  positions.refill(end, is_member)
  positions
}

// Picks again, in the same domain. That allocates nothing unless it picks more than before.
pub fn Positions.refill(edit self, end: Int, is_member: pure fn(Int) -> Bool) {
  require 1 <= end <= field.point_count
  claim every member in @members { member < end and is_member(member) }
  claim every position in 0..end {
    if is_member(position) { @members.has(u32(position)) }
  }

  claim @members.size == range_list(0, end).count(position => is_member(position))

  @members.clear()
  for position in 0..end {
    @ranks[position] = u32(@members.size)
    if is_member(position) { @members.push(u32(position)) }
  }

  @ranks[end..].fill(u32(@members.size))
}

pub fn Positions.domain(self) -> Int { @ranks.size - 1 }

pub fn Positions.size(self) -> Int { @members.size }

// One more than the last member, or 0 if there are none.
pub fn Positions.end(self) -> Int {
  if @members.last() is some(last) { last + 1 } else { 0 }
}

// How many members are below this position. For a member, that's its index in `members`.
pub fn Positions.rank(self, position: Int) -> Int { @ranks[position] }

pub fn Positions.has(self, position: Int) -> Bool { @has_any(position, position + 1) }

pub fn Positions.has_any(self, start: Int, end: Int) -> Bool { @ranks[end] > @ranks[start] }
