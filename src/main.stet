// Whichever Line You Join: a board game for two cursed shoppers.
import cli
import random
import ./board
import ./deal
import ./game { Game }

// Get your household through the checkouts before Maureen does. Any lane you stand in stops.
data Options {
  seed: u32?,  // play this deal again
}

Options is cli.Cli { seed as "--seed N" }

fn main() -> u8 {
  options = cli.read<Options>("whichever") catch e { return cli.report(e) }
  var rng = random.new(options.seed else Random.below(1_000_000))
  for line in board.draw(Game(deal.scatter(edit rng))) { Console.print(line) }
  0
}
