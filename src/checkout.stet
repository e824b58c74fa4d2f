// The five queues, and the people who have made it outside.
import ./relatives { Relative, Shopper, Side }

pub const lane_count = 5

// Lanes count from 0 here, and from 1 wherever a player sees them.
pub type Lane = Int where 0 <= it < lane_count

// In each queue, the first shopper is at the register.
pub type Queues = [List<Shopper>; lane_count]

pub type Checkout { pub readonly queues: Queues, pub readonly outside: List<Relative> }
  // Shoppers never vanish or duplicate: each relative is in exactly one place.
  claim every relative: Relative {
    times_queued(@queues, relative) + @outside.count(it => it == relative) == 1
  }

spec fn times_in(queue: [Shopper], relative: Relative) -> Int {
  queue.count(shopper => shopper.relative == relative)
}

spec fn times_queued(queues: Queues, relative: Relative) -> Int {
  queues.sum(queue => times_in(queue, relative))
}

// Everyone has to be in the queues or outside, and only once.
pub fn Checkout.new(take queues: Queues, take outside: List<Relative>) -> Checkout {
  require every relative in Relative.all {
    queues.sum(queue => queue.count(it => it.relative == relative))
        + outside.count(it => it == relative)
      == 1
  }

  claim result.queues == old queues and result.outside == old outside

  prove every relative: Relative { Relative.all[Int(relative)] == relative }
  Checkout { queues, outside }
}

pub fn Checkout.items_left(self, side: Side) -> Int {
  @queues.sum(queue => queue.sum(it => if it.relative.side == side { Int(it.items) } else { 0 }))
}
