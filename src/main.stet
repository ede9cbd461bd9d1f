import cli
import io
import ./key
import ./puzzle { DecoyCount, Order, Puzzle, TrailCount }
import ./sheet

// Makes a contour map puzzle, and prints its practice sheet as SVG.
data Options {
  seed: u64?,              // which puzzle to make, or a new one if it's left out
  trails: TrailCount = 4,  // how many trails to lay
  decoys: DecoyCount?,     // how many false profiles to add, or else one more than the trails
  out: cli.File?,          // save the sheet here instead of printing it
  key: cli.File?,          // save the answer key here
} where (decoys else 0) <= 2 * trails, "--decoys can be at most twice --trails"

Options is cli.Cli {
  seed as "-s --seed N",
  trails as "-t --trails N",
  decoys as "-d --decoys N",
  out as "-o --out FILE",
  key as "-k --key FILE"
}

// A seed that the program picks is short enough to copy from a printed sheet.
const picked_seeds = 1_000_000

// `is_within` is used because it also compares files that don't exist yet.
fn Options.has_one_file_for_both(self) -> Bool {
  @out is some(out)
    and @key is some(key_file)
    and io.is_within(out.path(), key_file.path())
    and io.is_within(key_file.path(), out.path())
}

// The key goes first, so that nobody is left with a sheet whose key couldn't be saved.
fn write(made: Puzzle, options: Options) {
  if options.key is some(file) { io.save_or_print(file.path(), add => add(key.draw(made))) }
  io.save_or_print(options.out?.path(), add => add(sheet.draw(made)))
}

fn main() -> u8 {
  options = cli.read<Options>("contours") catch e { return cli.report(e) }
  is_clash = options.has_one_file_for_both() catch e { return io.report(3, "contours: {e}") }
  if is_clash {
    return cli.report(cli.invalid("contours", "--out and --key are the same file"))
  }

  order = Order {
    seed: options.seed else u64(Random.below(picked_seeds)),
    trails: options.trails,
    decoys: options.decoys else (options.trails + 1),
  }

  made = puzzle.make(order) catch e { return io.report(1, "contours: {e}") }
  write(made, options) catch e { return io.report(3, "contours: {e}") }
  0
}
