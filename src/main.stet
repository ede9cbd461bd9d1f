import cli
import io
import random
import ./contours
import ./mountain
import ./sheet

// Makes a contour map puzzle, and prints its practice sheet as SVG.
data Options {
  seed: u64?,      // which puzzle to make, or a new one if it's left out
  out: cli.File?,  // save the sheet here instead of printing it
}

Options is cli.Cli { seed as "-s --seed N", out as "-o --out FILE" }

// A seed that the program picks is short enough to copy from a printed sheet.
const picked_seeds = 1_000_000

fn main() -> u8 {
  options = cli.read<Options>("contours") catch e { return cli.report(e) }
  seed = options.seed else u64(Random.below(picked_seeds))
  var rng = random.new(seed)
  ground = mountain.generate(edit rng)
  page = sheet.draw(ground, contours.trace(ground))
  io.save_or_print(options.out?.path(), add => add(page)) catch e {
    return io.report(3, "contours: {e}")
  }

  0
}
