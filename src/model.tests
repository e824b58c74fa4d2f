// The spec's rules again, on a different layout: a queue has one entry for each item. Only
// `model_of` may call the real game, or one slip could change both.
import ./game { Game, TieRule }
import ./relatives { Relative, Side }

pub data Managers { yours: Int, hers: Int }

// This is all that decides who wins.
pub data Model {
  lanes: List<List<Relative>>,
  mover_at: Int,
  other_at: Int,
  moves: Int,
  managers: Managers?,  // They settle a tie, unless they're left out.
}

pub fn model_of(game: Game, tie_rule: TieRule = :no_tiebreak) -> Model {
  model = Model {
    lanes: game.checkout.queues.map(
      queue => queue.flat_map(it => List.filled(it.items, it.relative))
    ),
    mover_at: game.lane_of(game.mover()),
    other_at: game.lane_of(game.mover().rival),
    moves: game.minutes,
    managers: Managers { yours: game.managers_caused(:you), hers: game.managers_caused(:maureen) },
  }

  model.under(tie_rule)
}

// Leaves out the managers, unless this rule has them settle a tie.
pub fn Model.under(self, tie_rule: TieRule) -> Model {
  Model { ..self, managers: if tie_rule == :fewer_managers { @managers } else { none } }
}

pub fn Model.people(self, lane: Int) -> List<Relative> {
  var people = copy @lanes[lane]
  people.dedup()
  people
}

pub fn Model.join(edit self, lane: Int) {
  if lane == @other_at {
    if edit @managers is some(caused) {
      if @moves % 2 == 0 { caused.yours += 1 } else { caused.hers += 1 }
    }

    others = [0, 1, 2, 3, 4].filter(it => it != lane)
    shortest = others.sorted_by(it => @people(it).size)[0]
    people = @people(lane)
    for person in people.reversed().first_items(people.size / 2) {
      cart = @lanes[lane].filter(it => it == person)
      @lanes[lane].retain(it => it != person)
      @lanes[shortest].append(cart)
    }
  }

  for at, edit items in @lanes {
    if at != lane and at != @other_at and not items.is_empty() { items.remove(0) }
  }

  @mover_at = @other_at
  @other_at = lane
  @moves += 1
}

pub fn Model.items(self, side: Side) -> Int {
  @lanes.sum(items => items.count(it => it.side == side))
}

pub fn Model.is_over(self) -> Bool { @items(:you) == 0 or @items(:maureen) == 0 or @moves == 30 }

// Who has won a game that's over, or none for a draw.
pub fn Model.winner(self) -> Side? {
  var lead = @items(:maureen) - @items(:you)
  if lead == 0 and @managers is some(caused) { lead = caused.hers - caused.yours }
  if lead > 0 { :you } else if lead < 0 { :maureen } else { none }
}
