import file_details
import system { FakeDisk }

with Fs, Disk, FileInfo, FileControl = FakeDisk.new()

const names: List<Text> = ["a", "b", "c"]

fn save_three() {
  _ = save_all("club", "txt", names.map(name => File { name, text: "new {name}" }))
}

// Each file's path and contents.
fn listing() -> List<Text> {
  Fs.files.map((path, contents) => "{path}: {contents.utf8_lossy()}").sorted()
}

const all_new: List<Text> = ["club/a.txt: new a", "club/b.txt: new b", "club/c.txt: new c"]

fn put_earlier(name: Str) { Fs.write_file("club/{name}.txt", "old {name}") }

test "whichever files were there, they're replaced and nothing else is left" {
  for name in names {
    if each(true, false) { put_earlier(name) }
  }

  save_three()
  expect listing() == all_new
}

test "a file that's replaced keeps its mode" {
  put_earlier("b")
  file_details.chmod("club/b.txt", 0o640)
  save_three()
  expect file_details.metadata("club/b.txt", follow: false)?.mode == 0o640
}

test "a read-only file isn't replaced, and nor are the others" {
  for name in names { put_earlier(name) }
  name = each(names)
  file_details.chmod("club/{name}.txt", 0o444)
  before = listing()
  expect save_three() fails io.error("club/{name}.txt", :denied)
  expect listing() == before
}

test "a link in a file's place isn't replaced or followed" {
  put_earlier("other")
  file_details.make_symlink(each<Path>("other.txt", "nowhere"), "club/b.txt")
  expect save_three() fails io.Error { path: "club/b.txt", reason: :link, .. }
  expect listing() == ["club/other.txt: old other"]
  expect io.stat_no_follow("club/b.txt")?.kind == :link
}

// More than a save of three files makes, as the next test shows.
const many_calls = 150

test "whichever files were there, and whichever call fails, all are saved or none" {
  for name in names {
    if each(true, false) { put_earlier(name) }
  }

  before = listing()
  good_calls = each(0..=many_calls)
  Fs.failing_calls = [good_calls]
  save_three() catch e {
    expect good_calls < many_calls
    expect e.path == "club" or names.any(name => e.path == "club/{name}.txt")
    expect listing() == before
    return
  }

  // If the call that failed was to remove a replaced file, that one is left under its spare name.
  spare = listing().filter(line => line.contains(".old-"))
  expect listing() == (all_new + spare).sorted() and spare.size <= 1
  if good_calls == many_calls { expect not Fs.failing_calls.is_empty() and spare.is_empty() }
}

test "if the disk fails again as the save is undone, no earlier file is lost" {
  for name in names { put_earlier(name) }
  Fs.failing_changes = [each(0..30), each(0..10)]
  save_three() catch _ {
    for name in names { expect listing().any(line => line.ends_with(": old {name}")) }
  }
}
