import cli
import random
import ./picture
import ./truck

// Panels of the Truck: a coloring duel on a Karachi truck.
data Options {
  seed: u32?,  // the number of the truck to paint
}

Options is cli.Cli { seed as "--seed N" }

fn main() -> u8 {
  options = cli.read<Options>("panels") catch e { return cli.report(e) }
  seed = options.seed else u32(Random.below(100_000))
  var rng = random.new(seed)
  Console.print("Truck {seed}")
  for line in picture.draw(truck.generate(edit rng), [:bare([true; 4]); 18], false) {
    Console.print(line)
  }

  0
}
