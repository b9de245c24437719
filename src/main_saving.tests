// Runs main on a disk that has earlier files, is full or fails, and beside another run.
import server/scenarios {
  CommandResult, main_host, read_file, remove_file, run_command, write_file,
}
import ./main { all_files, book_paths, printing, saved, sheet_paths, with_tool }
import ./main_cousins { ours }

test "sheets of the same name are replaced" with scenarios {
  seed = each(0, 1)
  paths = sheet_paths("./dumpling-easy-{seed}")
  with_tool(() => {
    for path in paths { write_file(path, "old") }
    expect run_command("--seed {seed}") == printing(paths)
    for path in paths { expect saved(path).lines()[1].starts_with("<svg") }
  })
}

// The run has to fail at the file that it names, and change nothing.
fn expect_unsaved(arguments: Str, path: Str, reason: Str) {
  before = all_files()
  expect run_command(arguments)
    == CommandResult { exit_code: 1, stderr: "no-you-have-it: \"{path}\": {reason}\n" }
  expect all_files().keys().sorted() == before.keys().sorted()
  for name, contents in all_files() { expect before.get(name) == contents }
}

test "a file in the folder's place is left as it is, and nothing is saved" with scenarios {
  job = each("-g easy", "--book easy:1")
  with_tool(() => {
    write_file("club", "not a folder\n")
    expect_unsaved("{job} --seed 1 --out club", "club", "it isn't a folder")
  })
}

test "a folder in any file's place leaves the earlier files, and no new one" with scenarios {
  (arguments, paths) = each(
    ("-g medium -s 2", sheet_paths("./dumpling-medium-2")),
    ("-s 5 -o club", sheet_paths("club/dumpling-easy-5")),
    ("--book hard:1 -s 5", book_paths("./dumpling-book-5")),
  )
  blocked = each(paths)
  has_earlier_files = each(true, false)
  with_tool(() => {
    write_file("{blocked}/note.txt", "a folder is in the way\n")
    for path in paths {
      if has_earlier_files and path != blocked { write_file(path, "old {path}\n") }
    }

    expect_unsaved(arguments, blocked, "it's a folder")
  })
}

test "a book that's too large to save leaves the earlier one as it was" with scenarios {
  with_tool(() => {
    expect run_command("--book easy:6 -s 5").exit_code == 0
    main_host().edit_disk(disk => { disk.max_file_size = 300 * 1024 })
    expect_unsaved("--book hard:6 -s 5", "./dumpling-book-5-hints.html", "it's too large")
  })
}

test "a puzzle isn't left with an answer that names other cousins" with scenarios {
  with_tool(() => {
    expect run_command("-s 5").exit_code == 0
    main_host().edit_disk(disk => { disk.max_file_size = 60_000 })
    expect_unsaved("-s 5 --cousins {ours}", "./dumpling-easy-5.svg", "it's too large")
  })
}

// Runs a command on a disk that has these files, and that fails one call after letting so many
// through. Returns none if the run makes fewer calls than that.
fn run_with_fault(arguments: Str, files: Map<Text, List<u8>>, good_calls: Int) -> CommandResult? {
  for path, _ in all_files() { remove_file(path) }
  for path, contents in files { write_file(path, contents) }
  main_host().edit_disk(disk => { disk.failing_calls = [good_calls] })
  result = run_command(arguments)
  unused = main_host().edit_disk(disk => replace(edit disk.failing_calls, []))
  if unused.is_empty() { result } else { none }
}

test "whichever call to the disk fails, a run saves all of its files or none" with scenarios {
  set_time_limit(120s)
  arguments = "{each("-g easy", "--book easy:1")} -s 1 -o club"
  with_tool(() => {
    paths = run_command(arguments).stdout.lines().map(line => "{line}")
    wanted = all_files()
    before = Map.of(paths[1..], path => (path, copy "old {path}".bytes))
    var good_calls = 0
    while run_with_fault(arguments, before, good_calls) is some(result) {
      after = all_files()
      if result.exit_code == 0 {
        expect result.stdout == printing(paths).stdout
        for path in paths { expect after.get(path) == wanted.get(path) }
        for path, _ in after { expect paths.has(path) or result.stderr.contains(path) }
      } else {
        expect result.exit_code == 1 and result.stdout == ""
        expect (paths + ["club"]).any(path => result.stderr.contains("\"{path}\": "))
        expect after.keys().sorted() == before.keys().sorted()
        for path, contents in before { expect after.get(path) == contents }
      }

      good_calls += 1
    }

    expect good_calls > paths.size
  })
}

test "two runs can save the same files at once" with scenarios {
  set_time_limit(120s)
  with_tool(() => {
    expect run_command("-s 1 --paper white").exit_code == 0
    scenarios.check_concurrent("-s 1", "-s 1")
  })
}

test "a run that's killed leaves no puzzle without its own answer" with scenarios {
  with_tool(() => {
    expect run_command("-s 1 --paper white").exit_code == 0
    simulate(only: [:crash], () => { _ = run_command("-s 1") })
    if read_file("dumpling-easy-1.svg") is some(puzzle) {
      white = `height="297" fill="#ffffff"`
      expect saved("dumpling-easy-1-answer.svg").contains(white) == puzzle.contains(white)
    }
  })
}
