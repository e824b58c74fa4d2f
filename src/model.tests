// The spec's rules again, on a different layout: a queue has one entry for each item. Only
// `model_of` may call the real game, or one slip could change both.
import ./game { Game }
import ./relatives { Relative, Side }

pub data Model { lanes: List<List<Relative>>, mover_at: Int, other_at: Int, moves: Int }

pub fn model_of(game: Game) -> Model {
  Model {
    lanes: game.checkout.queues.map(
      queue => queue.flat_map(it => List.filled(it.items, it.relative))
    ),
    mover_at: game.lane_of(game.mover()),
    other_at: game.lane_of(game.mover().rival),
    moves: game.minutes,
  }
}

pub fn Model.people(self, lane: Int) -> List<Relative> {
  var people = copy @lanes[lane]
  people.dedup()
  people
}

pub fn Model.join(edit self, lane: Int) {
  if lane == @other_at {
    others = [0, 1, 2, 3, 4].filter(it => it != lane)
    shortest = others.sorted_by(it => @people(it).size)[0]
    people = @people(lane)
    for person in people.reversed().first_items(people.size / 2) {
      cart = @lanes[lane].filter(it => it == person)
      @lanes[lane].retain(it => it != person)
      @lanes[shortest].append(cart)
    }
  }

  for at, edit items in @lanes {
    if at != lane and at != @other_at and not items.is_empty() { items.remove(0) }
  }

  @mover_at = @other_at
  @other_at = lane
  @moves += 1
}

pub fn Model.items(self, side: Side) -> Int {
  @lanes.sum(items => items.count(it => it.side == side))
}

pub fn Model.is_over(self) -> Bool { @items(:you) == 0 or @items(:maureen) == 0 or @moves == 30 }
