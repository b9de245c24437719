import cli
import io
import ./binding { svg_file }
import ./book { Book }
import ./canvas { Paper }
import ./contents { Contents, Drawing }
import ./cousins { Cousins }
import ./deduction { Grade }
import ./saving { File, save_all }
import ./sheet_set { SheetSet }

// Draws a logic puzzle about nine cousins and the last dumpling, and its answer, as SVG.
data Options {
  grade: Grade?,         // how hard the puzzle is; easy if left out
  book: Contents?,       // make a book with hints, as HTML: easy:3,medium:2,hard:1
  cousins: Text?,        // your own nine, as name, he or she, and age: Tom:he:9,Zoë:she:12,...
  seed: u64?,            // the drawing number, which repeats a puzzle; random if left out
  paper: Paper = :blue,  // white saves ink
  out: cli.File?,        // the folder to write in; the current one if left out
} where grade is none or book is none, "--grade can't be used with --book"

Options is cli.Cli {
  grade as "-g --grade",
  book as "--book PLAN",
  cousins as "--cousins LIST",
  seed as "-s --seed",
  paper as "--paper",
  out as "-o --out DIR"
}

// A drawing number that's picked at random is kept short enough to type again.
const random_seeds = 1_000_000

fn run(options: Options) {
  seed = options.seed else u64(Random.below(random_seeds))
  folder: Path = options.out?.path() else "."
  cousins = options.cousins.map(list => read_cousins(list))
  match options.book {
    some(contents) => save_book(contents, seed, cousins, options.paper, folder)
    none => save_sheets(options.grade else :easy, seed, cousins, options.paper, folder)
  }
}

fn read_cousins(list: Str) -> Cousins {
  Cousins.read(list) catch mistake { fail cli.invalid("no-you-have-it", "--cousins: {mistake}") }
}

fn save_sheets(grade: Grade, seed: u64, cousins: Cousins?, paper: Paper, folder: Path) {
  sheets = SheetSet(Drawing { grade, seed }, cousins, paper)
  name = "dumpling-{grade.name}-{seed}"
  save_and_print(folder, "svg", [
    File { name, text: svg_file(sheets.puzzle()) },
    File { name: "{name}-answer", text: svg_file(sheets.answer()) },
  ])
}

fn save_book(contents: Contents, seed: u64, cousins: Cousins?, paper: Paper, folder: Path) {
  drawings = contents.drawings(seed) else fail cli.invalid(
    "no-you-have-it",
    "the book's last drawing number is past the largest seed",
  )

  book = Book.draw(drawings, cousins, paper)
  name = "dumpling-book-{seed}"
  save_and_print(folder, "html", [
    File { name, text: book.puzzles },
    File { name: "{name}-hints", text: book.hints },
    File { name: "{name}-answers", text: book.answers },
  ])
}

fn save_and_print(folder: Path, extension: Str, files: [File]) {
  for path in save_all(folder, extension, files) { Console.print("{path}") }
}

fn main() -> u8 {
  options = cli.read<Options>("no-you-have-it") catch e { return cli.report(e) }
  run(options) catch e {
    return match e {
      cli.Error(mistake) => cli.report(mistake)
      io.Error(reason) => io.report(1, "no-you-have-it: {reason}")
    }
  }

  0
}
