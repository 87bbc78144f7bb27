import ./field

fn method_for(data_shards: Int, lost: Int) -> Method {
  domain = field.block_size_for(data_shards + lost)
  cheaper_method(Job(data_shards, Positions.new(domain, position => position < lost)), 10_000)
}

test method_for {
  1, 1       => :direct
  10, 2      => :direct
  3000, 1    => :direct
  2, 3000    => :direct
  100, 50    => :transforms
  3000, 64   => :transforms
  2000, 2000 => :transforms
}
