// The five queues, and the people who have made it outside.
import ./relatives { Relative, Shopper, Side }

pub const lane_count = 5

// Lanes count from 0 here, and from 1 wherever a player sees them.
pub type Lane = Int where 0 <= it < lane_count

// In each queue, the first shopper is at the register.
pub type Queues = [List<Shopper>; lane_count]

pub type Checkout { pub readonly queues: Queues, pub readonly outside: List<Relative> }
  // Shoppers never vanish or duplicate: each relative is in exactly one place.
  claim every relative: Relative {
    times_queued(@queues, relative) + @outside.count(it => it == relative) == 1
  }

spec fn times_in(queue: [Shopper], relative: Relative) -> Int {
  queue.count(shopper => shopper.relative == relative)
}

spec fn times_queued(queues: Queues, relative: Relative) -> Int {
  queues.sum(queue => times_in(queue, relative))
}

// Everyone has to be in the queues or outside, and only once.
pub fn Checkout.new(take queues: Queues, take outside: List<Relative>) -> Checkout {
  require every relative in Relative.all {
    queues.sum(queue => queue.count(it => it.relative == relative))
        + outside.count(it => it == relative)
      == 1
  }

  claim result.queues == old queues and result.outside == old outside

  prove every relative: Relative { Relative.all[Int(relative)] == relative }
  Checkout { queues, outside }
}

pub fn Checkout.items_left(self, side: Side) -> Int {
  @queues.sum(queue => queue.sum(it => if it.relative.side == side { Int(it.items) } else { 0 }))
}

// Scans one item of whoever is at this lane's register. They go outside if it was their last.
fn Checkout.scan_lane(edit self, lane: Lane) {
  claim has_advanced(old @queues[lane], @queues[lane])
  claim every other: Lane { other == lane or @queues[other] == old @queues[other] }

  front = @queues[lane].first() else return
  if front.items > 1 {
    @queues[lane][0].items -= 1
  } else {
    @outside.push(@queues[lane].remove(0).relative)
  }
}

// Scans an item in every lane but these two, which may be the same one.
pub fn Checkout.scan_all_but(edit self, stopped: Lane, also_stopped: Lane) {
  claim every lane: Lane {
    if lane == stopped or lane == also_stopped {
      @queues[lane] == old @queues[lane]
    } else {
      has_advanced(old @queues[lane], @queues[lane])
    }
  }

  for lane in 0..lane_count {
    if lane != stopped and lane != also_stopped { @scan_lane(lane) }
  }
}

// Exactly one item has gone from the front of the queue, if it had any.
pub spec fn has_advanced(before: [Shopper], after: [Shopper]) -> Bool {
  if before.size == 0 { return after.size == 0 }
  if before[0].items == 1 { return after == before[1..] }
  after.size == before.size
    and after[0].relative == before[0].relative
    and after[0].items == before[0].items - 1
    and after[1..] == before[1..]
}
