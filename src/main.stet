import cli
import random
import ./truck

// Panels of the Truck: a coloring duel on a Karachi truck.
data Options {
  seed: u32?,  // the number of the truck to paint
}

Options is cli.Cli { seed as "--seed N" }

fn main() -> u8 {
  options = cli.read<Options>("panels") catch e { return cli.report(e) }
  seed = options.seed else u32(Random.below(100_000))
  var rng = random.new(seed)
  Console.print("Truck {seed}")
  for index, design in truck.generate(edit rng).designs {
    Console.print("{truck.panel_name(index)} {design.motif.name}")
  }

  0
}
