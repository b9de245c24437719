import cli
import io
import ./answer_sheet
import ./canvas { Paper }
import ./deduction { Grade }
import ./incident { generate }
import ./puzzle_sheet

// Draws a logic puzzle about nine cousins and the last dumpling, and its answer, as SVG.
data Options {
  grade: Grade = :easy,  // how hard the puzzle is
  seed: u64?,            // the drawing number, which repeats a puzzle; random if left out
  paper: Paper = :blue,  // white saves ink
  out: cli.File?,        // the folder to write in; the current one if left out
}

Options is cli.Cli {
  grade as "-g --grade", seed as "-s --seed", paper as "--paper", out as "-o --out DIR"
}

// A drawing number that's picked at random is kept short enough to type again.
const random_seeds = 1_000_000

fn run(options: Options) {
  seed = options.seed else u64(Random.below(random_seeds))
  folder: Path = options.out?.path() else "."
  made = generate(seed, options.grade)
  puzzle = puzzle_sheet.draw(made.verified.puzzle, made.family, seed, made.grade, options.paper)
  answer = answer_sheet.draw(made, options.paper)

  // The answer is saved first, so that a run that's cut short leaves no puzzle without one.
  name = "dumpling-{made.grade.name}-{seed}"
  puzzle_path: Path = "{folder}/{name}.svg"
  answer_path: Path = "{folder}/{name}-answer.svg"
  io.make_folders(folder)
  io.save(answer_path, answer)
  io.save(puzzle_path, puzzle)
  Console.print("{puzzle_path}")
  Console.print("{answer_path}")
}

fn main() -> u8 {
  options = cli.read<Options>("no-you-have-it") catch e { return cli.report(e) }
  run(options) catch e { return io.report(1, "no-you-have-it: {e}") }
  0
}
