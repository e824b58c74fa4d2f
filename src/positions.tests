// Sets up positions for tests, and moves through them. A checkout is written as text, with the
// front of each queue first: "grandma 2, uncle 1 | | twin 3 | |".
import random
import ./checkout { Checkout, Lane, Queues }
import ./game { Game, Minutes }
import ./relatives { Items, Relative, Shopper }

fn read_shopper(text: Str) -> Shopper? {
  (name, items) = text.trim().cut(' ')
  relative = try Relative.from_name(name)
  Shopper { relative, items: try Items.of(try (try items).to_int()) }
}

fn read_queue(text: Str) -> List<Shopper> {
  if text.is_blank() { return [] }
  text.split(',').map(it => read_shopper(it) else panic("a test has a bad shopper"))
}

// Anyone who isn't named is already outside.
pub fn checkout_of(text: Str) -> Checkout {
  lanes = text.split('|').map(it => read_queue(it))
  [a, b, c, d, e] = lanes else panic("a test needs five lanes")
  queues: Queues = [a, b, c, d, e]
  outside = Relative.all.filter(
    relative => not queues.any(queue => queue.any(it => it.relative == relative))
  )
  Checkout(queues, outside)
}

pub fn queues_of(text: Str) -> Queues { checkout_of(text).queues }

// Plays these lanes in turn, counted from 0. You start in lane 0, and Maureen in lane 4.
pub fn game_of(text: Str, moves: [Lane]) -> Game {
  var game = Game(checkout_of(text))
  for lane in moves {
    if not game.allows(lane) { panic("a test makes an illegal move") }
    _ = game.play(lane)
  }

  game
}

// Stalls for this many minutes, with everyone in one queue. It's in lane 1, and you keep returning
// there, so it scans just 14 items all evening.
pub fn stalled_game(queue: Str, minutes: Minutes) -> Game {
  cycle: [Lane; 4] = [1, 3, 0, 4]
  game_of("| {queue} | | |", List.filled_by(minutes, minute => cycle[minute % 4]))
}

// A legal move for whoever is in this lane.
pub fn random_lane_besides(edit rng: random.Rng, lane: Lane) -> Lane {
  (lane + 1 + rng.below(4)) % 5
}
