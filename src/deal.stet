// Sets up a game.
import arrays
import random
import ./checkout { Checkout, Queues, lane_count }
import ./relatives { Relative, Shopper }

const queue_length = Relative.all.size / lane_count

// Scatters everyone through queues of equal length, with full carts.
pub fn scatter(edit rng: random.Rng) -> Checkout {
  var shoppers = Relative.all.map(relative => Shopper { relative, items: relative.cart })
  rng.shuffle(edit shoppers)
  queues: Queues = arrays.filled_by(lane => copy shoppers[lane * queue_length..][..queue_length])
  Checkout(queues, outside: [])
}

test "everyone starts in a queue of four, with a full cart" (seed: u32) {
  var rng = random.new(seed)
  checkout = scatter(edit rng)
  expect checkout.outside.is_empty()
  expect checkout.queues.all(queue => queue.size == 4)
  expect checkout.items_left(:you) == 32 and checkout.items_left(:maureen) == 32
}
