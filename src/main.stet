import cli
import io
import ./puzzle { DecoyCount, Order, TrailCount }
import ./sheet

// Makes a contour map puzzle, and prints its practice sheet as SVG.
data Options {
  seed: u64?,              // which puzzle to make, or a new one if it's left out
  trails: TrailCount = 4,  // how many trails to lay
  decoys: DecoyCount?,     // how many false profiles to add, or else one more than the trails
  out: cli.File?,          // save the sheet here instead of printing it
} where (decoys else 0) <= 2 * trails, "--decoys can be at most twice --trails"

Options is cli.Cli {
  seed as "-s --seed N",
  trails as "-t --trails N",
  decoys as "-d --decoys N",
  out as "-o --out FILE"
}

// A seed that the program picks is short enough to copy from a printed sheet.
const picked_seeds = 1_000_000

fn main() -> u8 {
  options = cli.read<Options>("contours") catch e { return cli.report(e) }
  order = Order {
    seed: options.seed else u64(Random.below(picked_seeds)),
    trails: options.trails,
    decoys: options.decoys else (options.trails + 1),
  }

  made = puzzle.make(order) catch e { return io.report(1, "contours: {e}") }
  page = sheet.draw(made)
  io.save_or_print(options.out?.path(), add => add(page)) catch e {
    return io.report(3, "contours: {e}")
  }

  0
}
