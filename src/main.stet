// Whichever Line You Join: a board game for two cursed shoppers.
import cli
import random
import ./deal

// Get your household through the checkouts before Maureen does. Any lane you stand in stops.
data Options {
  seed: u32?,  // play this deal again
}

Options is cli.Cli { seed as "--seed N" }

fn main() -> u8 {
  options = cli.read<Options>("whichever") catch e { return cli.report(e) }
  var rng = random.new(options.seed else Random.below(1_000_000))
  for queue in deal.scatter(edit rng).queues {
    Console.print(queue.map(it => "{it.relative.title} {it.items}").join(", "))
  }

  0
}
