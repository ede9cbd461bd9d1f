import cli
import file_details
import io
import ./check_code { CheckCode }
import ./key
import ./labels { Labeling }
import ./order { DecoyCount, Difficulty, Order, TrailCount }
import ./output { Page }
import ./puzzle { Puzzle }
import ./sheet

// Makes a contour map puzzle, and prints its practice sheet as SVG.
data Options {
  seed: u64?,  // which puzzle to make, or a new one if it's left out
  trails: TrailCount = 4,  // how many trails to lay
  decoys: DecoyCount?,  // how many false profiles to add, or else one more than the trails
  difficulty: Difficulty = :normal,  // how hard the sheet is
  labels: Labeling = :all,  // which contours have their heights written on the map
  check: CheckCode?,  // the code at a page's foot, so that any other puzzle is refused
  out: cli.File?,  // save the sheet here instead of printing it
  key: cli.File?,  // save the answer key here
}
  where (decoys else 0) <= 2 * trails, "--decoys can be at most twice --trails",
    difficulty != :hard or (decoys else trails) >= trails,
    "a hard sheet needs at least as many --decoys as trails",
    check is none or seed is not none, "--check needs --seed"

Options is cli.Cli {
  seed as "-s --seed N",
  trails as "-t --trails N",
  decoys as "-d --decoys N",
  difficulty as "--difficulty LEVEL",
  labels as "--labels WHICH",
  check as "--check CODE",
  out as "-o --out FILE",
  key as "-k --key FILE"
}

// With --check, the only puzzle that's ever written is one that has that code.
claim before write(made, _) {
  any cli.read<Options>(_, _, _, _, _) returned options {
    options.check is none or options.check == made.code()
  }
}

claim never uses files except [write, files.read]
claim never uses Stdout except [write, cli.read, cli.report]

// A seed that the program picks is short enough to copy from a printed sheet.
const picked_seeds = 1_000_000

// Unlike `io.is_same_file`, this also compares files that don't exist yet, and links to them.
fn lead_to_one_file(one: Path, other: Path) -> Bool {
  if io.stat(one) is not none or io.stat(other) is not none { return io.is_same_file(one, other) }
  (first, second) = (file_details.resolve_link(one), file_details.resolve_link(other))
  io.is_within(first, second) and io.is_within(second, first)
}

fn Options.has_one_file_for_both(self) -> Bool {
  @key is some(file) and lead_to_one_file(file.path(), @out?.path() else "/dev/stdout")
}

fn write(made: Puzzle, options: Options) {
  output.write(
    sheet: Page { path: options.out?.path(), text: sheet.draw(made, options.labels) },
    key: options.key.map(file => Page { path: file.path(), text: key.draw(made, options.labels) }),
  )
}

fn main() -> u8 {
  options = cli.read<Options>("contours") catch e { return cli.report(e) }
  is_clash = options.has_one_file_for_both() catch e { return io.report(3, "contours: {e}") }
  if is_clash {
    return cli.report(cli.invalid("contours", "the sheet and the key would go to the same file"))
  }

  order = Order {
    seed: options.seed else u64(Random.below(picked_seeds)),
    trails: options.trails,
    decoys: options.decoys else (options.trails + 1),
    difficulty: options.difficulty,
  }

  made = puzzle.make(order) catch e { return io.report(1, "contours: {e}") }
  if options.check is some(code) and code != made.code() {
    return io.report(
      4,
      "contours: this is not the same puzzle. Compare the command with your sheet, or use the version of contours that made it",
    )
  }

  write(made, options) catch e {
    return match e {
      output.ReaderLeft(_) => 141  // Like any other tool, it ends quietly.
      io.Error(failure) => io.report(3, "contours: {failure}")
    }
  }

  0
}
