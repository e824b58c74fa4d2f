// The five queues, and the people who have made it outside.
import ./relatives { Relative, Shopper, Side }

pub const lane_count = 5

// Lanes count from 0 here, and from 1 wherever a player sees them.
pub type Lane = Int where 0 <= it < lane_count

// The number on the lane's sign.
pub fn lane_number(lane: Lane) -> Int { lane + 1 }

// In each queue, the first shopper is at the register.
pub type Queues = [List<Shopper>; lane_count]

pub type Checkout { pub readonly queues: Queues, pub readonly outside: List<Relative> }
  // Shoppers never vanish or duplicate: each relative is in exactly one place.
  claim every relative: Relative {
    times_queued(@queues, relative) + @outside.count(it => it == relative) == 1
  }

spec fn times_in(queue: [Shopper], relative: Relative) -> Int {
  queue.count(shopper => shopper.relative == relative)
}

spec fn times_queued(queues: Queues, relative: Relative) -> Int {
  queues.sum(queue => times_in(queue, relative))
}

// Everyone has to be in the queues or outside, and only once.
pub fn Checkout.new(take queues: Queues, take outside: List<Relative>) -> Checkout {
  require every relative in Relative.all {
    queues.sum(queue => queue.count(it => it.relative == relative))
        + outside.count(it => it == relative)
      == 1
  }

  claim result.queues == old queues and result.outside == old outside

  prove every relative: Relative { Relative.all[Int(relative)] == relative }
  Checkout { queues, outside }
}

// What's in the carts of this household's shoppers.
pub spec fn items_in(shoppers: [Shopper], side: Side) -> Int {
  shoppers.filter(it => it.relative.side == side).sum(it => Int(it.items))
}

pub spec fn items_queued(queues: Queues, side: Side) -> Int {
  queues.sum(queue => items_in(queue, side))
}

pub fn Checkout.items_left(self, side: Side) -> Int {
  claim result == items_queued(@queues, side)

  @queues.sum(queue => queue.sum(it => if it.relative.side == side { Int(it.items) } else { 0 }))
}

pub fn Checkout.is_out(self, side: Side) -> Bool {
  claim result == every lane: Lane {
    every it in @queues[lane] { it.relative.side != side }
  }

  @queues.all(queue => queue.all(it => it.relative.side != side))
}

// No cart is overlooked in the count, and nobody outside is in it.
pub proof fn out_means_no_items(checkout: Checkout, side: Side) {
  claim checkout.is_out(side) == (checkout.items_left(side) == 0)

  prove every lane: Lane {
    queue = checkout.queues[lane]
    items_in(queue, side) >= 0
      and (items_in(queue, side) == 0) == every it in queue { it.relative.side != side }
  }
}

// Since nobody is duplicated, no queue has more than everyone in it.
pub proof fn queues_are_short(checkout: Checkout) {
  claim every lane: Lane { checkout.queues[lane].size <= Relative.all.size }

  prove every lane: Lane { checkout.queues[lane].size <= Relative.all.size } by {
    queue = checkout.queues[lane]
    few_if_distinct(queue)
  }
}

proof fn few_if_distinct(queue: [Shopper]) {
  require every relative: Relative { times_in(queue, relative) <= 1 }
  claim queue.size <= Relative.all.size

  pigeonhole_in_range(queue, it => Int(it.relative), 0, Relative.all.size)
}

// Scans one item of whoever is at this lane's register. They go outside if it was their last.
fn Checkout.scan_lane(edit self, lane: Lane) {
  claim has_advanced(old @queues[lane], @queues[lane])
  claim every other: Lane { other == lane or @queues[other] == old @queues[other] }
  claim every side: Side {
    items_queued(@queues, side) <= items_queued(old @queues, side)
  }

  front = @queues[lane].first() else return
  if front.items > 1 {
    @queues[lane][0].items -= 1
  } else {
    @outside.push(@queues[lane].remove(0).relative)
  }
}

// Scans an item in every lane but these two, which may be the same one.
pub fn Checkout.scan_all_but(edit self, stopped: Lane, also_stopped: Lane) {
  claim every lane: Lane {
    if lane == stopped or lane == also_stopped {
      @queues[lane] == old @queues[lane]
    } else {
      has_advanced(old @queues[lane], @queues[lane])
    }
  }

  claim every side: Side {
    items_queued(@queues, side) <= items_queued(old @queues, side)
  }

  for lane in 0..lane_count {
    if lane != stopped and lane != also_stopped { @scan_lane(lane) }
  }
}

// Exactly one item has gone from the front of the queue, if it had any.
pub spec fn has_advanced(before: [Shopper], after: [Shopper]) -> Bool {
  if before.size == 0 { return after.size == 0 }
  if before[0].items == 1 { return after == before[1..] }
  after.size == before.size
    and after[0].relative == before[0].relative
    and after[0].items == before[0].items - 1
    and after[1..] == before[1..]
}

// What the manager did. The relatives are in the order in which they joined their new queue.
pub data Transfer { to: Lane, relatives: List<Relative> }

// The other lane with the fewest shoppers, and the first of those if there's a tie.
fn Checkout.shortest_besides(self, from: Lane) -> Lane {
  claim is_shortest_besides(@queues, from, result)

  var shortest: Lane = if from == 0 { 1 } else { 0 }
  for lane in 0..lane_count {
    if lane != from and @queues[lane].size < @queues[shortest].size { shortest = lane }
  }

  shortest
}

pub spec fn is_shortest_besides(queues: Queues, from: Lane, chosen: Lane) -> Bool {
  chosen != from and every other: Lane {
    if other != from { (queues[chosen].size, chosen) <= (queues[other].size, other) }
  }
}

// Sends the back half of a queue to the shortest one, in reverse order.
pub fn Checkout.call_manager(edit self, from: Lane) -> Transfer {
  claim is_shortest_besides(old @queues, from, result.to)
  claim every lane: Lane {
    @queues[lane] == after_manager(old @queues, from, result.to, lane)
  }

  claim result.relatives == back_half(old @queues[from]).reversed().map(it => it.relative)

  // Being moved never costs a household an item, or saves it one.
  claim every side: Side {
    items_queued(@queues, side) == items_queued(old @queues, side)
  }

  to = @shortest_besides(from)
  size = @queues[from].size
  var sent = @queues[from].split_off(size - size / 2)
  sent.reverse()
  relatives = sent.map(it => it.relative)
  @queues[to].append(sent)
  Transfer { to, relatives }
}

// In an odd queue, the middle shopper belongs to the front half.
pub spec fn front_half(queue: [Shopper]) -> [Shopper] { queue[..(queue.size + 1) / 2] }
pub spec fn back_half(queue: [Shopper]) -> [Shopper] { queue[(queue.size + 1) / 2..] }

// Who is in `lane` once the manager has moved people between `from` and `to`.
pub spec fn after_manager(queues: Queues, from: Lane, to: Lane, lane: Lane) -> [Shopper] {
  if lane == from { return front_half(queues[from]) }
  if lane == to { return queues[to] + back_half(queues[from]).reversed() }
  queues[lane]
}
