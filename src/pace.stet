// How fast a client may join and give commands. Without this, one could talk faster than the others
// read, and get them disconnected.
import rate_limit { Bucket, BucketLimit, Decision }

pub const limit = BucketLimit { n: 5, per: 1s, burst: 20 }

pub shared port Pace = Allowances { lend, take_back, try_take }

// Each connection borrows a bucket, and gets the one that came back last, just as it was left. So a
// client gains no turns by reconnecting.
pub type Allowances { buckets: List<Bucket> = [], spare: List<Int> = [] }

// One connection's hold on a bucket. No bucket is ever removed, so `at` is always in range.
pub unique type Turns { at: Int } cleanup Pace.take_back(at)

pub fn Allowances.new() -> Allowances { Allowances {} }

fn Allowances.lend(edit self, now: MonotonicTime) -> Turns {
  if @spare.pop() is some(at) { return Turns { at } }
  @buckets.push(Bucket.full(limit, now))
  Turns { at: @buckets.size - 1 }
}

fn Allowances.take_back(edit self, at: Int) { @spare.push_unique(at) }

fn Allowances.try_take(edit self, at: Int, now: MonotonicTime) -> Decision {
  @buckets[at].try_take(limit, now)
}

pub fn Turns.new() -> Turns { Pace.lend(Clock.monotonic()) }

pub fn Turns.try_take(self) -> Decision { Pace.try_take(@at, Clock.monotonic()) }
