// Which puzzles a book has, as in "easy:3,medium:2,hard:1".
import ./deduction { Grade }

const max_puzzles = 50

// The grade of each puzzle, in order.
pub type Contents { grades: List<Grade> }
  claim 1 <= @grades.size <= 50  // The figure is README.md's.

pub Contents is Shown {
  fn text(self) -> Text { @grades.map(grade => "{grade.name}:1").join(",") }
}

pub Contents is FromText {
  misfit = "must be like easy:3,hard:1, with each count at least 1 and 50 at most in all"

  fn read(text: Str) -> Contents? {
    var grades = List<Grade>()
    for part in text.split(',') {
      (name, digits) = part.cut(':')
      grade = try Grade.from_name(name)
      count = try (try digits).parse_digits(10)
      if count < 1 or count > max_puzzles - grades.size { return none }
      grades.grow_by(Int(count), grade)
    }

    Contents { grades }
  }
}

pub data Drawing { grade: Grade, seed: u64 }

// Numbers the puzzles from `first`. Returns none if that would run past the largest seed.
pub fn Contents.drawings(self, first: u64) -> List<Drawing>? {
  claim (result is none) == (first + @grades.size - 1 > u64.max_value())
  claim if result is some(drawings) {
    drawings.size == @grades.size and every index in 0..drawings.size {
      drawings[index].grade == @grades[index] and drawings[index].seed == first + index
    }
  }

  if first > u64.max_value() - u64(@grades.size - 1) { return none }
  List.filled_by(@grades.size, index => Drawing { grade: @grades[index], seed: first + u64(index) })
}
