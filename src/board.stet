// Draws the store, with the registers at the top. It's plain ASCII, and fits in 80 columns.
import ./checkout { Lane, lane_count, lane_number }
import ./game { Game, Minutes, TieRule, closing_time }
import ./relatives { Shopper, Side }

const column_width = 14

table item_mark(side: Side) -> Str {
  :you     => "o"
  :maureen => "#"
}

table player_mark(side: Side) -> Str {
  :you     => "  >> you <<"
  :maureen => ">> MAUREEN <<"
}

// The store closes at nine.
pub fn clock(minutes: Minutes) -> Text {
  since_noon = 9 * 60 - closing_time + minutes
  "{since_noon / 60}:{(since_noon % 60).zero_pad(2)}"
}

fn heading(game: Game) -> Text {
  turns = ((closing_time - game.minutes) / 2).with_noun("turn", "turns")
  closing = if game.outcome() is none { ", {turns} to closing" } else { "" }
  yours = game.checkout.items_left(:you)
  hers = game.checkout.items_left(:maureen)
  "{clock(game.minutes)} pm{closing}. Items left: yours {yours} (o), Maureen's {hers} (#)."
}

pub fn manager_counts(game: Game) -> Text {
  "Managers caused: you {game.managers_caused(:you)}, Maureen {game.managers_caused(:maureen)}."
}

fn shopper_cell(shopper: Shopper) -> Text {
  "{shopper.relative.title.pad_end(8)} {item_mark(shopper.relative.side).repeat(shopper.items)}"
}

fn column(game: Game, lane: Lane) -> List<Text> {
  players = Side.all.filter(side => game.lane_of(side) == lane)
  number = lane_number(lane)
  sign = if players.is_empty() { "[{number}]" } else { "[{number}] STOPPED " }
  var cells: List<Text> = [sign.pad_end(column_width, '=')]
  for shopper in game.checkout.queues[lane] { cells.push(shopper_cell(shopper)) }
  for side in players { cells.push(player_mark(side)) }
  cells
}

pub fn render(game: Game, tie_rule: TieRule) -> List<Text> {
  columns = List.filled_by(lane_count, lane => column(game, lane))
  var lines: List<Text> = [heading(game)]
  if tie_rule == :fewer_managers { lines.push(manager_counts(game)) }
  lines.push("")

  height = columns.map(cells => cells.size).max() else 0
  for row in 0..height {
    line = columns.map(cells => (cells.get(row) else "").pad_end(column_width)).join("  ")
    lines.push(line.trim_end())
  }

  lines
}
