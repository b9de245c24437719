// These tests run the real main on a simulated machine.
import server/scenarios {
  CommandResult, main_host, read_file, remove_file, run_command, write_file,
}
import ./drawn { lettering, pieces }

fn with_tool(scene: fn()) {
  scenarios.run(main, autostart: false, files: [("taken", "")], scene)
}

fn saved(path: Str) -> Text {
  read_file(path) else panic("the file should have been saved")
}

test "it saves two sheets that are named for their grade and seed" with scenarios {
  with_tool(() => {
    expect run_command("--seed 5 --grade hard --out new/folder") == CommandResult {
      stdout: "new/folder/dumpling-hard-5.svg\nnew/folder/dumpling-hard-5-answer.svg\n",
    }

    expect saved("new/folder/dumpling-hard-5.svg").contains("hard puzzle 5</title>")
    expect saved("new/folder/dumpling-hard-5-answer.svg")
      .contains("answer to hard puzzle 5</title>")
  })
}

test "with no options it draws an easy puzzle here, which its seed repeats" with scenarios {
  with_tool(() => {
    name = run_command("").stdout.lines()[0].trim_prefix("./")
    seed = name.trim_prefix("dumpling-easy-").trim_suffix(".svg")
    expect run_command("-s {seed} -o again").exit_code == 0
    expect saved("again/{name}") == saved(name)
  })
}

test "white paper changes the colors" with scenarios {
  with_tool(() => {
    expect run_command("-s 1 --paper white").exit_code == 0
    expect saved("dumpling-easy-1.svg").contains(`height="297" fill="#ffffff"`)
  })
}

fn without_colors(svg: Str) -> List<Text> {
  svg.split('"').filter(part => not part.starts_with("#")).map(part => "{part}")
}

test "the paper changes nothing but the colors" with scenarios {
  with_tool(() => {
    expect run_command("-s 1 --paper white -o white").exit_code == 0
    expect run_command("-s 1 --paper blue -o blue").exit_code == 0
    for name in ["dumpling-easy-1.svg", "dumpling-easy-1-answer.svg"] {
      expect without_colors(saved("white/{name}")) == without_colors(saved("blue/{name}"))
    }
  })
}

test "sheets of the same name are replaced" with scenarios {
  with_tool(() => {
    names = ["dumpling-easy-1.svg", "dumpling-easy-1-answer.svg"]
    for name in names { write_file(name, "old") }
    expect run_command("-s 1").exit_code == 0
    for name in names { expect saved(name).lines()[1].starts_with("<svg") }
  })
}

test "a wrong option exits with 2" with scenarios {
  arguments = each("--grade fiendish", "--seed -1", "--seed 18446744073709551616", "extra")
  with_tool(() => {
    result = run_command(arguments)
    expect result.exit_code == 2 and result.stdout == "" and result.stderr != ""
  })
}

test "a folder that can't be made exits with 1" with scenarios {
  with_tool(() => {
    expect run_command("-s 1 -o taken")
      == CommandResult { exit_code: 1, stderr: "no-you-have-it: \"taken\": it isn't a folder\n" }
  })
}

test "no puzzle is left without its answer" with scenarios {
  with_tool(() => {
    write_file("dumpling-easy-1-answer.svg/in-the-way", "")
    expect run_command("-s 1").exit_code == 1
    expect read_file("dumpling-easy-1.svg") is none
  })
}

// Each page of a saved file.
fn pages(path: Str) -> List<Text> {
  saved(path).split_text("<svg ").list()[1..].map(rest => "{rest.cut_text("</svg>").0}")
}

test "a book's puzzles and answers are the sheets that are drawn alone" with scenarios {
  with_tool(() => {
    expect run_command("--book easy:2,medium:2,hard:1,easy:1 --seed 40") == CommandResult {
      stdout: "./dumpling-book-40.html\n./dumpling-book-40-hints.html\n./dumpling-book-40-answers.html\n",
    }

    var puzzles = List<Text>(), answers = List<Text>()
    for index, grade in ["easy", "easy", "medium", "medium", "hard", "easy"] {
      expect run_command("-g {grade} -s {40 + index}").exit_code == 0
      puzzles += pages("dumpling-{grade}-{40 + index}.svg")
      answers += pages("dumpling-{grade}-{40 + index}-answer.svg")
    }

    expect pages("dumpling-book-40.html")[1..] == puzzles
    expect pages("dumpling-book-40-answers.html") == answers
  })
}

test "every book begins with the same teaching page" with scenarios {
  with_tool(() => {
    expect run_command("--book easy:1 -s 1").exit_code == 0
    expect run_command("--book medium:2 -s 7").exit_code == 0
    first = pages("dumpling-book-1.html")[0]
    expect first.contains(">RINGS AND CROSSES<") and first == pages("dumpling-book-7.html")[0]
  })
}

// In the order in which they're printed.
fn book_paths(start: Str) -> List<Text> {
  ["", "-hints", "-answers"].map(part => "{start}{part}.html")
}

fn printing(paths: [Text]) -> CommandResult { CommandResult { stdout: "{paths.join("\n")}\n" } }

test "a book is saved on the paper and in the folder named, over any old one" with scenarios {
  with_tool(() => {
    paths = book_paths("club/week1/dumpling-book-17")
    for path in paths { write_file(path, "old") }
    expect run_command("--book hard:1 -s 17 --paper white -o club/week1") == printing(paths)
    for path in paths {
      expect saved(path).starts_with("<!doctype html>")
      expect pages(path).all(page => page.contains(`height="297" fill="#ffffff"`))
    }
  })
}

test "a book with no seed gets one, which repeats it" with scenarios {
  with_tool(() => {
    name = run_command("--book easy:1").stdout.lines()[0].trim_prefix("./")
    seed = name.trim_prefix("dumpling-book-").trim_suffix(".html")
    expect run_command("--book easy:1 -s {seed} -o again").exit_code == 0
    expect saved("again/{name}") == saved(name)
  })
}

test "a book may end at the largest seed" with scenarios {
  with_tool(() => {
    expect run_command("--book easy:2 --seed 18446744073709551614")
      == printing(book_paths("./dumpling-book-18446744073709551614"))
  })
}

test "a book that can't be made exits with 2, and saves nothing" with scenarios {
  (arguments, seed) = each(
    ("easy:2,hard:1", "18446744073709551614"),
    ("easy:2 --grade easy", "1"),
    ("easy:26,hard:25", "1"),
    ("easy:0,hard:2", "1"),
    ("easy", "1"),
  )
  with_tool(() => {
    result = run_command("--book {arguments} --seed {seed}")
    expect result.exit_code == 2 and result.stdout == "" and result.stderr != ""
    for path in book_paths("dumpling-book-{seed}") { expect read_file(path) is none }
  })
}

test "a book's folder that can't be made exits with 1" with scenarios {
  with_tool(() => {
    write_file("club", "not a folder\n")
    expect run_command("--book easy:1 --seed 1 --out club")
      == CommandResult { exit_code: 1, stderr: "no-you-have-it: \"club\": it isn't a folder\n" }
  })
}

test "a book's puzzles aren't left without its other files" with scenarios {
  blocked = each(book_paths("dumpling-book-1")[1..])
  with_tool(() => {
    write_file("{blocked}/in-the-way", "")
    result = run_command("--book easy:1 -s 1")
    expect result.exit_code == 1 and result.stdout == ""
    expect read_file("dumpling-book-1.html") is none
  })
}

const ours = "Priya:she:41,Tom:he:9,Zoë:she:12,Alexander:he:38,Mina:she:15,Rafael:he:22,Wen:she:30,"
  + "Oscar:he:7,Charlotte:she:19"

fn saved_words(path: Str) -> Text { lettering(saved(path)).join(" ") }

test "my cousins take the made-up ones' places in hard 17" with scenarios {
  with_tool(() => {
    expect run_command("--cousins {ours} --grade hard --seed 17")
      == printing(["./dumpling-hard-17.svg", "./dumpling-hard-17-answer.svg"])

    puzzle = saved_words("dumpling-hard-17.svg")
    expect puzzle.contains("Rafael GENERAL NOTES") and puzzle.contains("habit of refusal Priya 41 ")
    expect puzzle.contains(
      "Charlotte 19 Passes to whoever sits beside her brother Tom, on Tom’s left."
    )

    answer = saved_words("dumpling-hard-17-answer.svg")
    expect answer.contains("Priya ate it, in chair 6.") and answer.contains("Rafael chair 3")
    expect answer.contains("this left her no choice.")
  })
}

test "my cousins may be of any age, on the paper and in the folder named" with scenarios {
  list = "Émile:he:99,Bo:he:1,Gwendolyn:she:64,McKenna:she:33,Nuño:he:10,Fatima:she:27,Søren:he:58,"
    + "Yuki:she:4,Hal:he:45"
  with_tool(() => {
    expect run_command("--cousins {list} -s 5 --paper white -o dinner")
      == printing(["dinner/dumpling-easy-5.svg", "dinner/dumpling-easy-5-answer.svg"])

    puzzle = saved_words("dinner/dumpling-easy-5.svg")
    expect puzzle.contains("Émile 99 ") and puzzle.contains("Bo 1 ")
  })
}

test "a book has my cousins on the sheets and the hints, and its usual first page" with scenarios {
  with_tool(() => {
    expect run_command("--book easy:1,medium:1,hard:1 --cousins {ours} --seed 15")
      == printing(book_paths("./dumpling-book-15"))
    expect run_command("--book easy:1 --seed 1").exit_code == 0

    var puzzles = List.filled(1, pages("dumpling-book-1.html")[0]), answers = List<Text>()
    for index, grade in ["easy", "medium", "hard"] {
      expect run_command("--cousins {ours} -g {grade} -s {15 + index}").exit_code == 0
      puzzles += pages("dumpling-{grade}-{15 + index}.svg")
      answers += pages("dumpling-{grade}-{15 + index}-answer.svg")
    }

    expect pages("dumpling-book-15.html") == puzzles
    expect pages("dumpling-book-15-answers.html") == answers
    expect saved_words("dumpling-book-15-hints.html")
      .contains("Chair 7 holds Alexander, Zoë or Oscar.")
  })
}

test "a list that can't be used exits with 2, says why and saves nothing" with scenarios {
  letters = "has to be 2 to 9 letters, from A to Z or the accented letters of Latin-1"
  twins = "are the same, and a habit has to tell who is younger, "
    + "so give one of them the nearest age that's free"
  book = each("", " --book easy:2")
  (right, wrong, message) = each(
    (",Charlotte:she:19", "", "there have to be nine people, and the list has 8"),
    ("Tom:he:9", "Tom:he", `"Tom:he" needs a name, he or she, and an age, as in Tom:he:9`),
    ("Alexander", "Alexandros", "the name Alexandros {letters}"),
    ("Tom", "T0m", "the name T0m {letters}"),
    ("Tom:he", "Tom:it", "the name Tom has to be followed by he or she"),
    (":41", ":100", "the age of Priya has to be a whole number from 1 to 99"),
    (":41", ":9", "the ages of Priya and Tom {twins}"),
    ("Mina:she:15", "Mina:she:12", "the ages of \"Zoë\" and Mina {twins}"),
    ("Priya", "Tom", "two people are named Tom, and a habit has to tell them apart"),
  )
  with_tool(() => {
    result = run_command("--cousins {ours.replace(right, wrong)} --seed 1{book}")
    expect result.exit_code == 2 and result.stdout == ""
    expect result.stderr == "no-you-have-it: --cousins: {message} (see --help)\n"
    for path in book_paths("dumpling-book-1") { expect read_file(path) is none }
    for part in ["", "-answer"] { expect read_file("dumpling-easy-1{part}.svg") is none }
  })
}

// Every file on the machine, with its contents.
fn all_files() -> Map<Text, List<u8>> { main_host().edit_disk(disk => copy disk.files) }

// The run has to fail at the file that it names, and change nothing.
fn expect_unsaved(arguments: Str, path: Str, reason: Str) {
  before = all_files()
  expect run_command(arguments)
    == CommandResult { exit_code: 1, stderr: "no-you-have-it: \"{path}\": {reason}\n" }
  expect all_files().keys().sorted() == before.keys().sorted()
  for name, contents in all_files() { expect before.get(name) == contents }
}

test "a book that's too large to save leaves the earlier one as it was" with scenarios {
  with_tool(() => {
    expect run_command("--book easy:6 -s 5").exit_code == 0
    main_host().edit_disk(disk => { disk.max_file_size = 300 * 1024 })
    expect_unsaved("--book hard:6 -s 5", "./dumpling-book-5-hints.html", "it's too large")
  })
}

test "a folder in the hints' place leaves the earlier puzzles and answers" with scenarios {
  with_tool(() => {
    write_file("dumpling-book-5.html", "old puzzles\n")
    write_file("dumpling-book-5-answers.html", "old answers\n")
    write_file("dumpling-book-5-hints.html/note.txt", "a folder is in the way\n")
    expect_unsaved("--book hard:1 -s 5", "./dumpling-book-5-hints.html", "it's a folder")
  })
}

test "a folder in the puzzle's place leaves no new answer" with scenarios {
  with_tool(() => {
    write_file("club/dumpling-easy-5.svg/note.txt", "a folder is in the way\n")
    expect_unsaved("-s 5 -o club", "club/dumpling-easy-5.svg", "it's a folder")
  })
}

test "a puzzle isn't left with an answer that names other cousins" with scenarios {
  with_tool(() => {
    expect run_command("-s 5").exit_code == 0
    main_host().edit_disk(disk => { disk.max_file_size = 60_000 })
    expect_unsaved("-s 5 --cousins {ours}", "./dumpling-easy-5.svg", "it's too large")
  })
}

// Runs a command on a disk that has these files, and that fails one call after letting so many
// through. Returns none if the run makes fewer calls than that.
fn run_with_fault(arguments: Str, files: Map<Text, List<u8>>, good_calls: Int) -> CommandResult? {
  for path, _ in all_files() { remove_file(path) }
  for path, contents in files { write_file(path, contents) }
  main_host().edit_disk(disk => { disk.failing_calls = [good_calls] })
  result = run_command(arguments)
  unused = main_host().edit_disk(disk => replace(edit disk.failing_calls, []))
  if unused.is_empty() { result } else { none }
}

test "whichever call to the disk fails, a run saves all of its files or none" with scenarios {
  set_time_limit(120s)
  arguments = "{each("-g easy", "--book easy:1")} -s 1 -o club"
  with_tool(() => {
    paths = run_command(arguments).stdout.lines().map(line => "{line}")
    wanted = all_files()
    before = Map.of(paths[1..], path => (path, copy "old {path}".bytes))
    var good_calls = 0
    while run_with_fault(arguments, before, good_calls) is some(result) {
      after = all_files()
      if result.exit_code == 0 {
        expect result.stdout == printing(paths).stdout
        for path in paths { expect after.get(path) == wanted.get(path) }
        for path, _ in after { expect paths.has(path) or result.stderr.contains(path) }
      } else {
        expect result.exit_code == 1 and result.stdout == ""
        expect (paths + ["club"]).any(path => result.stderr.contains("\"{path}\": "))
        expect after.keys().sorted() == before.keys().sorted()
        for path, contents in before { expect after.get(path) == contents }
      }

      good_calls += 1
    }

    expect good_calls > paths.size
  })
}

test "two runs can save the same files at once" with scenarios {
  set_time_limit(120s)
  with_tool(() => {
    expect run_command("-s 1 --paper white").exit_code == 0
    scenarios.check_concurrent("-s 1", "-s 1")
  })
}

test "a run that's killed leaves no puzzle without its own answer" with scenarios {
  with_tool(() => {
    expect run_command("-s 1 --paper white").exit_code == 0
    simulate(only: [:crash], () => { _ = run_command("-s 1") })
    if read_file("dumpling-easy-1.svg") is some(puzzle) {
      white = `height="297" fill="#ffffff"`
      expect saved("dumpling-easy-1-answer.svg").contains(white) == puzzle.contains(white)
    }
  })
}

// The list with these in place of Zoë and Charlotte.
fn ours_with(third: Str, ninth: Str) -> Text {
  ours.replace("Zoë", third).replace("Charlotte", ninth)
}

test "accents that are characters of their own give the same files" with scenarios {
  job = each("--grade hard --seed 17", "--book easy:1 --seed 1")
  with_tool(() => {
    usual = run_command("--cousins {ours_with("Zoë", "Frédérica")} {job}")
    files = all_files()
    expect usual.exit_code == 0
    expect run_command("--cousins {ours_with("Zoe\u{308}", "Fre\u{301}de\u{301}rica")} {job}")
      == usual
    expect all_files() == files
  })
}

test "a name is refused in the same words, however its accents were typed" with scenarios {
  (usual, pasted, reason) = each(
    ("Zoë", "Zoe\u{308}", "two people are named"),
    ("Tomáš", "Toma\u{301}s\u{30c}", "Latin-1"),
    ("Frédérique", "Fre\u{301}de\u{301}rique", "2 to 9 letters"),
    ("É", "E\u{301}", "2 to 9 letters"),
  )
  with_tool(() => {
    result = run_command("--cousins {ours_with("Zoë", usual)} --seed 1")
    expect result.exit_code == 2 and result.stdout == "" and result.stderr.contains(reason)
    expect run_command("--cousins {ours_with("Zoë", pasted)} --seed 1") == result
  })
}

test "Desmond is made smaller on his chair, whether he's made up or mine" with scenarios {
  mine = ours.replace("Priya:she", "Desmond:he")
  arguments = each("-s 47", "--cousins {mine} --grade hard --seed 17")
  with_tool(() => {
    answer = saved(run_command(arguments).stdout.lines()[1])
    on_chair = pieces(answer).filter(piece => piece.anchor == "middle" and piece.words == "Desmond")
    expect on_chair.size == 1 and on_chair[0].size == 3.16
  })
}
