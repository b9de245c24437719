// These tests run the real main on a simulated machine.
import server/scenarios { CommandResult, read_file, run_command, write_file }

fn with_tool(scene: fn()) {
  scenarios.run(main, autostart: false, files: [("taken", "")], scene)
}

fn saved(path: Str) -> Text {
  read_file(path) else panic("the file should have been saved")
}

test "it saves two sheets that are named for their grade and seed" with scenarios {
  with_tool(() => {
    expect run_command("--seed 5 --grade hard --out new/folder") == CommandResult {
      stdout: "new/folder/dumpling-hard-5.svg\nnew/folder/dumpling-hard-5-answer.svg\n",
    }

    expect saved("new/folder/dumpling-hard-5.svg").contains("hard puzzle 5</title>")
    expect saved("new/folder/dumpling-hard-5-answer.svg")
      .contains("answer to hard puzzle 5</title>")
  })
}

test "with no options it draws an easy puzzle here, which its seed repeats" with scenarios {
  with_tool(() => {
    name = run_command("").stdout.lines()[0].trim_prefix("./")
    seed = name.trim_prefix("dumpling-easy-").trim_suffix(".svg")
    expect run_command("-s {seed} -o again").exit_code == 0
    expect saved("again/{name}") == saved(name)
  })
}

test "white paper changes the colors" with scenarios {
  with_tool(() => {
    expect run_command("-s 1 --paper white").exit_code == 0
    expect saved("dumpling-easy-1.svg").contains(`height="297" fill="#ffffff"`)
  })
}

fn without_colors(svg: Str) -> List<Text> {
  svg.split('"').filter(part => not part.starts_with("#")).map(part => "{part}")
}

test "the paper changes nothing but the colors" with scenarios {
  with_tool(() => {
    expect run_command("-s 1 --paper white -o white").exit_code == 0
    expect run_command("-s 1 --paper blue -o blue").exit_code == 0
    for name in ["dumpling-easy-1.svg", "dumpling-easy-1-answer.svg"] {
      expect without_colors(saved("white/{name}")) == without_colors(saved("blue/{name}"))
    }
  })
}

test "sheets of the same name are replaced" with scenarios {
  with_tool(() => {
    names = ["dumpling-easy-1.svg", "dumpling-easy-1-answer.svg"]
    for name in names { write_file(name, "old") }
    expect run_command("-s 1").exit_code == 0
    for name in names { expect saved(name).lines()[1].starts_with("<svg") }
  })
}

test "a wrong option exits with 2" with scenarios {
  arguments = each("--grade fiendish", "--seed -1", "--seed 18446744073709551616", "extra")
  with_tool(() => {
    result = run_command(arguments)
    expect result.exit_code == 2 and result.stdout == "" and result.stderr != ""
  })
}

test "a folder that can't be made exits with 1" with scenarios {
  with_tool(() => {
    expect run_command("-s 1 -o taken")
      == CommandResult { exit_code: 1, stderr: "no-you-have-it: \"taken\": it isn't a folder\n" }
  })
}

test "no puzzle is left without its answer" with scenarios {
  with_tool(() => {
    write_file("dumpling-easy-1-answer.svg/in-the-way", "")
    expect run_command("-s 1").exit_code == 1
    expect read_file("dumpling-easy-1.svg") is none
  })
}

// Each page of a saved file.
fn pages(path: Str) -> List<Text> {
  saved(path).split_text("<svg ").list()[1..].map(rest => "{rest.cut_text("</svg>").0}")
}

test "a book's puzzles and answers are the sheets that are drawn alone" with scenarios {
  with_tool(() => {
    expect run_command("--book easy:2,medium:2,hard:1,easy:1 --seed 40") == CommandResult {
      stdout: "./dumpling-book-40.html\n./dumpling-book-40-hints.html\n./dumpling-book-40-answers.html\n",
    }

    var puzzles = List<Text>(), answers = List<Text>()
    for index, grade in ["easy", "easy", "medium", "medium", "hard", "easy"] {
      expect run_command("-g {grade} -s {40 + index}").exit_code == 0
      puzzles += pages("dumpling-{grade}-{40 + index}.svg")
      answers += pages("dumpling-{grade}-{40 + index}-answer.svg")
    }

    expect pages("dumpling-book-40.html")[1..] == puzzles
    expect pages("dumpling-book-40-answers.html") == answers
  })
}

test "every book begins with the same teaching page" with scenarios {
  with_tool(() => {
    expect run_command("--book easy:1 -s 1").exit_code == 0
    expect run_command("--book medium:2 -s 7").exit_code == 0
    first = pages("dumpling-book-1.html")[0]
    expect first.contains(">RINGS AND CROSSES<") and first == pages("dumpling-book-7.html")[0]
  })
}

// In the order in which they're printed.
fn book_paths(start: Str) -> List<Text> {
  ["", "-hints", "-answers"].map(part => "{start}{part}.html")
}

fn printing(paths: [Text]) -> CommandResult { CommandResult { stdout: "{paths.join("\n")}\n" } }

test "a book is saved on the paper and in the folder named, over any old one" with scenarios {
  with_tool(() => {
    paths = book_paths("club/week1/dumpling-book-17")
    for path in paths { write_file(path, "old") }
    expect run_command("--book hard:1 -s 17 --paper white -o club/week1") == printing(paths)
    for path in paths {
      expect saved(path).starts_with("<!doctype html>")
      expect pages(path).all(page => page.contains(`height="297" fill="#ffffff"`))
    }
  })
}

test "a book with no seed gets one, which repeats it" with scenarios {
  with_tool(() => {
    name = run_command("--book easy:1").stdout.lines()[0].trim_prefix("./")
    seed = name.trim_prefix("dumpling-book-").trim_suffix(".html")
    expect run_command("--book easy:1 -s {seed} -o again").exit_code == 0
    expect saved("again/{name}") == saved(name)
  })
}

test "a book may end at the largest seed" with scenarios {
  with_tool(() => {
    expect run_command("--book easy:2 --seed 18446744073709551614")
      == printing(book_paths("./dumpling-book-18446744073709551614"))
  })
}

test "a book that can't be made exits with 2, and saves nothing" with scenarios {
  (arguments, seed) = each(
    ("easy:2,hard:1", "18446744073709551614"),
    ("easy:2 --grade easy", "1"),
    ("easy:26,hard:25", "1"),
    ("easy:0,hard:2", "1"),
    ("easy", "1"),
  )
  with_tool(() => {
    result = run_command("--book {arguments} --seed {seed}")
    expect result.exit_code == 2 and result.stdout == "" and result.stderr != ""
    for path in book_paths("dumpling-book-{seed}") { expect read_file(path) is none }
  })
}

test "a book's folder that can't be made exits with 1" with scenarios {
  with_tool(() => {
    write_file("club", "not a folder\n")
    expect run_command("--book easy:1 --seed 1 --out club")
      == CommandResult { exit_code: 1, stderr: "no-you-have-it: \"club\": it isn't a folder\n" }
  })
}

test "a book's puzzles aren't left without its other files" with scenarios {
  blocked = each(book_paths("dumpling-book-1")[1..])
  with_tool(() => {
    write_file("{blocked}/in-the-way", "")
    result = run_command("--book easy:1 -s 1")
    expect result.exit_code == 1 and result.stdout == ""
    expect read_file("dumpling-book-1.html") is none
  })
}
