test "everyone starts in a queue of four, with a full cart" (seed: u32) {
  var rng = random.new(seed)
  checkout = scatter(edit rng)
  expect checkout.outside.is_empty()
  expect checkout.queues.all(queue => queue.size == 4)
  expect checkout.items_left(:you) == 32 and checkout.items_left(:maureen) == 32
}

test "a deal isn't won by careless play" {
  level = each(Level.all)
  var rng = random.new(each(0..5))
  expect rehearse(find(edit rng, level).game, careless_player(level), level) is none
}
