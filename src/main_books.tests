// Runs main with --book.
import server/scenarios { CommandResult, read_file, run_command, write_file }
import ./main { book_paths, pages, printing, saved, with_tool }

test "a book's puzzles and answers are the sheets that are drawn alone" with scenarios {
  with_tool(() => {
    expect run_command("--book easy:2,medium:2,hard:1,easy:1 --seed 40") == CommandResult {
      stdout: "./dumpling-book-40.html\n./dumpling-book-40-hints.html\n./dumpling-book-40-answers.html\n",
    }

    var puzzles = List<Text>(), answers = List<Text>()
    for index, grade in ["easy", "easy", "medium", "medium", "hard", "easy"] {
      expect run_command("-g {grade} -s {40 + index}").exit_code == 0
      puzzles += pages("dumpling-{grade}-{40 + index}.svg")
      answers += pages("dumpling-{grade}-{40 + index}-answer.svg")
    }

    expect pages("dumpling-book-40.html")[1..] == puzzles
    expect pages("dumpling-book-40-answers.html") == answers
  })
}

test "every book begins with the same teaching page" with scenarios {
  with_tool(() => {
    expect run_command("--book easy:1 -s 1").exit_code == 0
    expect run_command("--book medium:2 -s 7").exit_code == 0
    first = pages("dumpling-book-1.html")[0]
    expect first.contains(">RINGS AND CROSSES<") and first == pages("dumpling-book-7.html")[0]
  })
}

test "a book is saved on the paper and in the folder named, over any old one" with scenarios {
  with_tool(() => {
    paths = book_paths("club/week1/dumpling-book-17")
    for path in paths { write_file(path, "old") }
    expect run_command("--book hard:1 -s 17 --paper white -o club/week1") == printing(paths)
    for path in paths {
      expect saved(path).starts_with("<!doctype html>")
      expect pages(path).all(page => page.contains(`height="297" fill="#ffffff"`))
    }
  })
}

test "a book with no seed gets one, which repeats it" with scenarios {
  with_tool(() => {
    name = run_command("--book easy:1").stdout.lines()[0].trim_prefix("./")
    seed = name.trim_prefix("dumpling-book-").trim_suffix(".html")
    expect run_command("--book easy:1 -s {seed} -o again").exit_code == 0
    expect saved("again/{name}") == saved(name)
  })
}

test "a book may end at the largest seed" with scenarios {
  with_tool(() => {
    expect run_command("--book easy:2 --seed 18446744073709551614")
      == printing(book_paths("./dumpling-book-18446744073709551614"))
  })
}

test "a book that can't be made exits with 2, and saves nothing" with scenarios {
  (arguments, seed) = each(
    ("easy:2,hard:1", "18446744073709551614"),
    ("easy:2 --grade easy", "1"),
    ("easy:26,hard:25", "1"),
    ("easy:0,hard:2", "1"),
    ("easy", "1"),
  )
  with_tool(() => {
    result = run_command("--book {arguments} --seed {seed}")
    expect result.exit_code == 2 and result.stdout == "" and result.stderr != ""
    for path in book_paths("dumpling-book-{seed}") { expect read_file(path) is none }
  })
}
