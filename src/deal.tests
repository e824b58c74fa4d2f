test "everyone starts in a queue of four, with a full cart" (seed: u32) {
  var rng = random.new(seed)
  checkout = scatter(edit rng)
  expect checkout.outside.is_empty()
  expect checkout.queues.all(queue => queue.size == 4)
  expect checkout.items_left(:you) == 32 and checkout.items_left(:maureen) == 32
}

test "a deal isn't won by careless play without the tiebreak" {
  level = each(Level.all)
  var rng = random.new(each(0..5))
  expect rehearse(find(edit rng, level).game, careless_player(level), level) is none
}

test "careless play can tie a deal, and so win it by the tiebreak" {
  var rng = random.new(4)
  played = rehearsal.play_out(find(edit rng, :retired).game, careless_player(:retired), :retired)
  expect played.lanes.map(lane => "{lane + 1}").join("") == "513234345252"
  expect played.end.winner(:no_tiebreak) is none and played.end.winner(:fewer_managers) == :you
}

test "the search gives up when its tries run out, and never settles for a poor deal" {
  var found = 0
  for seed in 0..20 {
    var rng = random.new(seed)
    dealt = find(edit rng, :distracted, tries: 1) catch NoDeal(_) { continue }
    expect rehearse(dealt.game, careless_player(:distracted), :distracted) is none
    found += 1
  }

  expect 0 < found < 20
}

// This fails long before players would meet `max_tries`.
test "good deals are common at every level" {
  var rng = random.new(each(5..8))
  expect find(edit rng, each(Level.all), tries: max_tries / 8) succeeds
}
