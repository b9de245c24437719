// Saves a run's files together, so that a failure leaves the earlier ones as they were.
//
// Each is written in full under a spare name. The earlier files are then renamed out of the way,
// and the new ones into place. A rename can be undone even where there's no room to write a file
// again.
import io

// The name has no extension.
pub data File { name: Text, text: Text }

// Where a file belongs, where it's written first, and where the file that it replaces is kept.
data Slot { path: Path, staged: Path, earlier: Path }

data Move { from: Path, to: Path }

// Returns the files' paths. A failure names the folder, or the file that couldn't be saved.
pub fn save_all(folder: Path, extension: Str, files: [File]) -> List<Path> {
  // The spare names are this run's own. They keep the extension, as package.stet's limits need.
  tag = Random.below(1 << 48).hex(12)
  slots = files.map(file => Slot {
    path: "{folder}/{file.name}.{extension}",
    staged: "{folder}/{file.name}.new-{tag}.{extension}",
    earlier: "{folder}/{file.name}.old-{tag}.{extension}",
  })

  io.make_folders(folder)
  var written = List<Path>(), moves = List<Move>()
  {
    for at, slot in reverse slots {
      slot.blame(() => slot.stage(files[at].text))
      written.push(slot.staged)
    }

    // The first file leaves first and arrives last, so even a kill can't leave it without the rest.
    for slot in slots { slot.blame(() => slot.move_earlier_aside(edit moves)) }
    for slot in reverse slots { slot.blame(() => slot.move_staged_in(edit moves)) }
  } catch e {
    undo(moves)
    for spare in written { discard(spare) }
    fail e
  }

  for slot in slots { discard(slot.earlier) }
  slots.map(slot => slot.path)
}

// A failure is told by the file's own name, and not by a spare one.
fn Slot.blame(self, step: fn() fails io.Error) {
  step() catch e { fail io.error(@path, e.reason) }
}

fn Slot.stage(self, text: Str) {
  // A rename alone would replace a link, or a file that this user may not write.
  kind = io.stat_no_follow(@path)?.kind
  if kind == :link { fail io.error(@path, :link) }
  if kind == :file {
    _ = io.open_to_write(@path, create: false) catch io.Error { reason: :missing, .. } {}
  }

  io.stage(@path, text, at: @staged)
}

fn Slot.move_earlier_aside(self, edit moves: List<Move>) {
  if not io.exists(@path) { return }

  // Another run may have just moved it.
  move(@path, @earlier, edit moves) catch io.Error { reason: :missing, .. } {}
}

fn Slot.move_staged_in(self, edit moves: List<Move>) {
  move(@staged, @path, edit moves)
  io.sync_parent(@path)
}

// It doesn't sync, since a sync that failed would hide that the file had moved.
fn move(from: Path, to: Path, edit moves: List<Move>) {
  io.rename(from, to, durable: false)
  moves.push(Move { from, to })
}

fn undo(moves: [Move]) {
  for made in reverse moves {
    io.rename(made.to, made.from, durable: false) catch e {
      Log.line("no-you-have-it: couldn't move a file back: {e}")
    }
  }
}

fn discard(spare: Path) {
  io.remove(spare, durable: false) catch e {
    Log.line("no-you-have-it: couldn't remove a spare file: {e}")
  }
}
