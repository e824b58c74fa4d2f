// Whichever Line You Join: a board game for two cursed shoppers.
import cli
import io
import ./deal
import ./game { TieRule }
import ./history { BadMove }
import ./planner { Level }
import ./session { Session }

// Get your household through the checkouts before Maureen does. Any lane you stand in stops.
data Options {
  level: Level = :attentive,  // how hard Maureen is to beat, from easiest to hardest
  seed: u32?,                 // play this deal again
  moves: cli.AnyText?,        // start that deal with these lanes already joined, as in 212
  tiebreak: Bool,             // give a tie to whichever of you has caused fewer managers
}

Options is cli.Cli {
  level as "--level", seed as "--seed N", moves as "--moves LANES", tiebreak as "--tiebreak"
}

fn print_paragraph(lines: [Text]) {
  if lines.is_empty() { return }
  for line in lines { Console.print(line) }
  Console.print("")
}

fn main() -> u8 {
  options = cli.read<Options>("whichever") catch e { return cli.report(e) }
  moves = options.moves?.text() else ""
  if options.seed is none and not moves.is_empty() {
    return io.report(
      2,
      "whichever: --moves needs --seed, since moves mean nothing on a random deal",
    )
  }

  seed = options.seed else u32(Random.below(1_000_000))
  tie_rule: TieRule = if options.tiebreak { :fewer_managers } else { :no_tiebreak }
  var session = Session(options.level, seed, tie_rule) catch deal.NoDeal(_) {
    return io.report(1, "whichever: seed {seed} gives no fair deal. Try another.")
  }

  session.carry_on(moves) catch BadMove(bad) {
    return io.report(2, "whichever: --moves: move {bad.number} {bad.problem.message}")
  }

  var input = io.stdin()
  print_paragraph(session.opening())
  while not session.is_over() {
    Console.print(session.prompt())
    answer = input.read_line() catch e { return io.report(2, "whichever: {e}") }
    line = answer else break
    Console.print("")
    print_paragraph(session.respond(line.utf8_lossy()))
  }

  for line in session.farewell() { Console.print(line) }
  0
}
