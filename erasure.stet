// An erasure coder for groups of up to 65,536 shards.

pub module
