// Runs main with --cousins.
import server/scenarios { run_command }
import ./drawn { lettering, pieces }
import ./main { all_files, book_paths, pages, printing, saved, sheet_paths, with_tool }

pub const ours =
  "Priya:she:41,Tom:he:9,Zoë:she:12,Alexander:he:38,Mina:she:15,Rafael:he:22,Wen:she:30,"
    + "Oscar:he:7,Charlotte:she:19"

// The list with these in place of Zoë and Charlotte.
fn ours_with(third: Str, ninth: Str) -> Text {
  ours.replace("Zoë", third).replace("Charlotte", ninth)
}

fn saved_words(path: Str) -> Text { lettering(saved(path)).join(" ") }

test "my cousins take the made-up ones' places in hard 17" with scenarios {
  with_tool(() => {
    expect run_command("--cousins {ours} --grade hard --seed 17")
      == printing(["./dumpling-hard-17.svg", "./dumpling-hard-17-answer.svg"])

    puzzle = saved_words("dumpling-hard-17.svg")
    expect puzzle.contains("Rafael GENERAL NOTES") and puzzle.contains("habit of refusal Priya 41 ")
    expect puzzle.contains(
      "Charlotte 19 Passes to whoever sits beside her brother Tom, on Tom’s left."
    )

    answer = saved_words("dumpling-hard-17-answer.svg")
    expect answer.contains("Priya ate it, in chair 6.") and answer.contains("Rafael chair 3")
    expect answer.contains("this left her no choice.")
  })
}

test "my cousins may be of any age, on the paper and in the folder named" with scenarios {
  list = "Émile:he:99,Bo:he:1,Gwendolyn:she:64,McKenna:she:33,Nuño:he:10,Fatima:she:27,Søren:he:58,"
    + "Yuki:she:4,Hal:he:45"
  with_tool(() => {
    expect run_command("--cousins {list} -s 5 --paper white -o dinner")
      == printing(["dinner/dumpling-easy-5.svg", "dinner/dumpling-easy-5-answer.svg"])

    puzzle = saved_words("dinner/dumpling-easy-5.svg")
    expect puzzle.contains("Émile 99 ") and puzzle.contains("Bo 1 ")
  })
}

test "two names may differ only by an accent" with scenarios {
  with_tool(() => {
    expect run_command("--cousins {ours.replace("Mina", "Zoe")} --grade medium --seed 3")
      == printing(sheet_paths("./dumpling-medium-3"))

    puzzle = saved_words("dumpling-medium-3.svg")
    expect puzzle.contains("Zoe 15 ") and puzzle.contains("Zoë 12 ")
  })
}

test "a book has my cousins on the sheets and the hints, and its usual first page" with scenarios {
  with_tool(() => {
    expect run_command("--book easy:1,medium:1,hard:1 --cousins {ours} --seed 15")
      == printing(book_paths("./dumpling-book-15"))
    expect run_command("--book easy:1 --seed 1").exit_code == 0

    var puzzles = List.filled(1, pages("dumpling-book-1.html")[0]), answers = List<Text>()
    for index, grade in ["easy", "medium", "hard"] {
      expect run_command("--cousins {ours} -g {grade} -s {15 + index}").exit_code == 0
      puzzles += pages("dumpling-{grade}-{15 + index}.svg")
      answers += pages("dumpling-{grade}-{15 + index}-answer.svg")
    }

    expect pages("dumpling-book-15.html") == puzzles
    expect pages("dumpling-book-15-answers.html") == answers
    expect saved_words("dumpling-book-15-hints.html")
      .contains("Chair 7 holds Alexander, Zoë or Oscar.")
  })
}

test "Desmond is made smaller on his chair, whether he's made up or mine" with scenarios {
  mine = ours.replace("Priya:she", "Desmond:he")
  arguments = each("-s 47", "--cousins {mine} --grade hard --seed 17")
  with_tool(() => {
    answer = saved(run_command(arguments).stdout.lines()[1])
    on_chair = pieces(answer).filter(piece => piece.anchor == "middle" and piece.words == "Desmond")
    expect on_chair.size == 1 and on_chair[0].size == 3.16
  })
}

test "accents that are characters of their own give the same files" with scenarios {
  job = each("--grade hard --seed 17", "--book easy:1 --seed 1")
  with_tool(() => {
    usual = run_command("--cousins {ours_with("Zoë", "Frédérica")} {job}")
    files = all_files()
    expect usual.exit_code == 0
    expect run_command("--cousins {ours_with("Zoe\u{308}", "Fre\u{301}de\u{301}rica")} {job}")
      == usual
    expect all_files() == files
  })
}

test "a list that can't be used exits with 2, says why and saves nothing" with scenarios {
  letters = "has to be 2 to 9 letters, from A to Z or the accented letters of Latin-1"
  twins = "are the same, and a habit has to tell who is younger, "
    + "so give one of them the nearest age that's free"
  book = each("", " --book easy:2")
  (right, wrong, message) = each(
    (",Charlotte:she:19", "", "there have to be nine people, and the list has 8"),
    ("Tom:he:9", "Tom:he", `"Tom:he" needs a name, he or she, and an age, as in Tom:he:9`),
    ("Alexander", "Alexandros", "the name Alexandros {letters}"),
    ("Tom", "T0m", "the name T0m {letters}"),
    ("Tom:he", "Tom:it", "the name Tom has to be followed by he or she"),
    ("Tom:he", "Tom:He", "the name Tom has to be followed by he or she"),
    (":41", ":100", "the age of Priya has to be a whole number from 1 to 99"),
    (":41", ":9", "the ages of Priya and Tom {twins}"),
    ("Mina:she:15", "Mina:she:12", "the ages of \"Zoë\" and Mina {twins}"),
    ("Priya", "Tom", "two people are named Tom, and a habit has to tell them apart"),
    ("Oscar", "TOM", "two people are named TOM, and a habit has to tell them apart"),
  )
  with_tool(() => {
    result = run_command("--cousins {ours.replace(right, wrong)} --seed 1{book}")
    expect result.exit_code == 2 and result.stdout == ""
    expect result.stderr == "no-you-have-it: --cousins: {message} (see --help)\n"
    expect all_files().is_empty()
  })
}

test "a name is refused in the same words, however its accents were typed" with scenarios {
  (usual, pasted, reason) = each(
    ("Zoë", "Zoe\u{308}", "two people are named"),
    ("Tomáš", "Toma\u{301}s\u{30c}", "Latin-1"),
    ("Frédérique", "Fre\u{301}de\u{301}rique", "2 to 9 letters"),
    ("É", "E\u{301}", "2 to 9 letters"),
  )
  with_tool(() => {
    result = run_command("--cousins {ours_with("Zoë", usual)} --seed 1")
    expect result.exit_code == 2 and result.stdout == "" and result.stderr.contains(reason)
    expect run_command("--cousins {ours_with("Zoë", pasted)} --seed 1") == result
  })
}
