// These tests run the real main on a simulated machine, for one puzzle. main_books, main_cousins
// and main_saving have the rest, and share the helpers here.
import server/scenarios { CommandResult, main_host, read_file, run_command }

pub fn with_tool(scene: fn()) { scenarios.run(main, autostart: false, scene) }

pub fn printing(paths: [Text]) -> CommandResult { CommandResult { stdout: "{paths.join("\n")}\n" } }

pub fn saved(path: Str) -> Text {
  read_file(path) else panic("the file should have been saved")
}

// Each page of a saved file.
pub fn pages(path: Str) -> List<Text> {
  saved(path).split_text("<svg ").list()[1..].map(rest => "{rest.cut_text("</svg>").0}")
}

// Every file on the machine, with its contents.
pub fn all_files() -> Map<Text, List<u8>> { main_host().edit_disk(disk => copy disk.files) }

// A run's paths, in the order in which they're printed.
pub fn sheet_paths(start: Str) -> List<Text> { ["", "-answer"].map(part => "{start}{part}.svg") }

pub fn book_paths(start: Str) -> List<Text> {
  ["", "-hints", "-answers"].map(part => "{start}{part}.html")
}

test "it saves two sheets that are named for their grade and seed" with scenarios {
  with_tool(() => {
    expect run_command("--seed 5 --grade hard --out new/folder") == CommandResult {
      stdout: "new/folder/dumpling-hard-5.svg\nnew/folder/dumpling-hard-5-answer.svg\n",
    }

    expect saved("new/folder/dumpling-hard-5.svg").contains("hard puzzle 5</title>")
    expect saved("new/folder/dumpling-hard-5-answer.svg")
      .contains("answer to hard puzzle 5</title>")
  })
}

test "a puzzle may have the largest seed" with scenarios {
  with_tool(() => {
    expect run_command("-g hard -s 18446744073709551615 --out new/folder")
      == printing(sheet_paths("new/folder/dumpling-hard-18446744073709551615"))
  })
}

test "with no options it draws an easy puzzle here, which its seed repeats" with scenarios {
  with_tool(() => {
    name = run_command("").stdout.lines()[0].trim_prefix("./")
    seed = name.trim_prefix("dumpling-easy-").trim_suffix(".svg")
    expect run_command("-s {seed} -o again").exit_code == 0
    expect saved("again/{name}") == saved(name)
  })
}

test "white paper changes the colors" with scenarios {
  with_tool(() => {
    expect run_command("-s 1 --paper white").exit_code == 0
    expect saved("dumpling-easy-1.svg").contains(`height="297" fill="#ffffff"`)
  })
}

fn without_colors(svg: Str) -> List<Text> {
  svg.split('"').filter(part => not part.starts_with("#")).map(part => "{part}")
}

test "the paper changes nothing but the colors" with scenarios {
  with_tool(() => {
    expect run_command("-s 1 --paper white -o white").exit_code == 0
    expect run_command("-s 1 --paper blue -o blue").exit_code == 0
    for name in ["dumpling-easy-1.svg", "dumpling-easy-1-answer.svg"] {
      expect without_colors(saved("white/{name}")) == without_colors(saved("blue/{name}"))
    }
  })
}

test "a wrong option exits with 2, is named and saves nothing" with scenarios {
  (arguments, culprit) = each(
    ("--grade fiendish", "grade"),
    ("--grade fiendish --seed 1", "grade"),
    ("--seed -1", "seed"),
    ("--seed 18446744073709551616", "seed"),
    ("extra", "operands"),
  )
  with_tool(() => {
    result = run_command(arguments)
    expect result.exit_code == 2 and result.stdout == "" and result.stderr.contains(culprit)
    expect all_files().is_empty()
  })
}
