// Decides how a job is run. Nothing that's decided here changes its answer.

import ./budget { Layout, Needs }
import ./direct
import ./field
import ./folding
import ./job { Job }
import ./positions { Positions }

pub type Method = direct | transforms

// What a call may use. `memory` doesn't include the job's tables.
pub data Resources { memory: Int, threads: Int, method: Method? }

pub data Plan { method: Method, layout: Layout }

// Work is estimated in nanoseconds, as measured on one machine. These are for each frame.
const pass_work = 2.0   // for each row, in a pass of a transform
const level_work = 0.5  // and for each level in that pass
const load_work = 3.0
const term_work = 3.0
const add_work = 6.0  // to add to a running sum

// These are for each strip.
const visit_work = 60.0  // to reach a source that's in memory
const factor_work = 6.0  // for each term that's solved directly

// These are for each piece of a stream, and aren't shared among the threads.
const fetch_work = 450.0
const deliver_work = 1500.0
const batch_work = 2000.0

// This is for each position, at each level, to find the targets' locator. It's done once in a job.
const setup_work = 2.0

// Whether there's room for any job with this many targets.
pub spec fn has_room(memory: Int, method: Method?, targets: Int) -> Bool {
  memory >= room_for(method else :transforms, targets)
}

spec fn room_for(method: Method, targets: Int) -> Int {
  if method is :direct { return budget.streamed_least(targets, 1, 0) }
  home = field.block_for(max(folding.smallest_home, targets))
  budget.streamed_least(max(home, targets), max(2, home / folding.most_repeats), home)
}

// The memory that's enough for any job with up to this many targets.
pub fn least_bytes(targets: Size, method: Method?) -> Size {
  claim every count in 1..=targets { has_room(result, method, count) }

  if targets == 0 or method is some(:direct) {
    return budget.least_bytes(Needs { sums: targets, block: 1, home: 0, is_streamed: true })
  }

  home = field.block_size_for(max(folding.smallest_home, targets))
  block = folding.smallest_block(home)
  budget.least_bytes(Needs { sums: home, block, home, is_streamed: true })
}

// Tries each method with each size of block that there's room for, and picks the least work.
pub fn choose(job: Job, frame_count: Size, resources: Resources, is_streamed: Bool) -> Plan {
  proved require job.targets.size() >= 1
  proved require has_room(resources.memory, resources.method, job.targets.size())
  claim no_plan_fits never called
  claim result.layout.bytes() <= resources.memory and result.layout.workers <= resources.threads
  claim if resources.method is some(method) { result.method == method }

  spec sure_method = resources.method else :transforms
  var best: Plan? = none, least_work = F64.infinity()
  for tried, method in Method.all {
    invariant best is not none or tried <= Int(sure_method)

    if (resources.method else method) != method { continue }
    for bits in 0..17 {
      invariant best is not none or Int(method) < Int(sure_method) or bits <= sure_bits(job, method)

      needs = needs_of(job, method, 1 << bits, is_streamed) else continue
      if budget.least_bytes(needs) > resources.memory { continue }
      layout = budget.lay_out(resources.memory, needs, resources.threads, frame_count)
      work = Plan { method, layout }.work(job, frame_count)
      if best is none or work < least_work { (best, least_work) = (Plan { method, layout }, work) }
    }
  }

  best else no_plan_fits()
}

fn no_plan_fits() -> never { panic("the least limit is enough for any job") }

// The smallest block that a method can use.
spec fn sure_block(job: Job, method: Method) -> Int {
  if method is :direct { return 1 }
  max(2, folding.home_for(job) / folding.most_repeats)
}

spec fn sure_bits(job: Job, method: Method) -> Int {
  opaque

  claim 0 <= result <= 16 and 1 << result == sure_block(job, method)

  for bits in 0..16 {
    if 1 << bits == sure_block(job, method) { return bits }
  }

  16
}

// Returns none if the method has no use for blocks of this size.
fn needs_of(job: Job, method: Method, block: Size, is_streamed: Bool) -> Needs? {
  claim if block == sure_block(job, method) { result is not none }
  claim if block == sure_block(job, method) and result is some(needs) {
    budget.streamed_least(needs.sums, needs.block, needs.home)
      <= room_for(method, job.targets.size())
  }

  if block > max(2, field.block_size_for(job.reach)) { return none }
  match method {
    :direct => {
      if block > direct.largest_block { return none }
      Needs { sums: job.targets.size(), block, home: 0, is_streamed }
    }
    :transforms => {
      home = folding.home_size(job)
      if block < folding.smallest_block(home) { return none }
      Needs { sums: max(job.targets.size(), folding.power_count(job)), block, home, is_streamed }
    }
  }
}

fn Plan.work(self, job: Job, frame_count: Size) -> F64 {
  (block, sources, targets) =
    (@layout.needs.block, F64(job.sources.size()), F64(job.targets.size()))
  var frame_work = 0.0, strip_work = 0.0, piece_work = 0.0, job_work = 0.0
  match @method {
    :direct => {
      adds = F64(job.sources.size().ceil_div(block)) * targets
      frame_work = sources * (load_work + targets * term_work) + adds * add_work
      strip_work = sources * targets * factor_work
    }
    :transforms => {
      frame_work = absorb_work(job, block) + finish_work(job)
      job_work = setup_work * F64(job.sources.domain() * job.sources.domain().bit_width())
    }
  }

  if @layout.needs.is_streamed {
    batches = F64(job.sources.end().ceil_div(block))
    piece_work = sources * fetch_work + targets * deliver_work + batches * batch_work
  } else {
    strip_work += sources * visit_work
  }

  shared_work = (frame_work + strip_work / F64(@layout.strip)) * F64(frame_count)
  pieces = frame_count.ceil_div(@layout.piece)
  shared_work / F64(@layout.workers) + piece_work * F64(pieces) + job_work
}

fn absorb_work(job: Job, block: Size) -> F64 {
  block_count = min(job.sources.size(), job.sources.end().ceil_div(block))
  F64(block_count) * (transform_work(block) + F64(folding.power_count(job)) * add_work)
}

fn finish_work(job: Job) -> F64 {
  home = folding.home_size(job)
  transforms = blocks_with(job.targets, home) + if folding.has_stand_ins(job) { 2 } else { 0 }
  F64(transforms) * (transform_work(home) + F64(home) * load_work)
    + F64(job.targets.size()) * add_work
}

fn transform_work(size: Size) -> F64 {
  levels = size.trailing_zeros()
  F64(size) * (F64(levels.ceil_div(4)) * pass_work + F64(levels) * level_work)
}

// This is an estimate, from the first and last members.
fn blocks_with(positions: Positions, size: Size) -> Int {
  min(positions.size(), (positions.end() - 1) / size - positions.members[0] / size + 1)
}
