fn method_for(data_shards: Int, lost: Int) -> Method {
  domain = field.block_size_for(data_shards + lost)
  job = Job(data_shards, Positions.new(domain, position => position < lost))
  choose(job, 2500, Resources { memory: 256 << 20, threads: 4, method: none }, false).method
}

test method_for {
  1, 1       => :direct
  10, 2      => :direct
  3000, 1    => :transforms
  2, 3000    => :direct
  100, 50    => :transforms
  3000, 64   => :transforms
  2000, 2000 => :transforms
}
