// An offcut is the damaged end of a case file. It's saved in a new file beside the case, so that it
// can be cut off without being lost.
import file_details
import io
import ./steps { Progress, step_bytes }

// It has the case's bytes up to `end`, and is saved as far as `at`. It's a hidden draft until
// it's whole, so a crash can't leave a part that looks like all of it.
pub type Offcut { case_name: Text, draft: io.File, at: Size, end: Size } where at <= end

fn prefix(case_name: Str) -> Text { "{case_name}.cut-" }

fn draft_name(case_name: Str) -> Text { ".{case_name}.cut" }

// Returns the names of that case's offcuts, in the order of their numbers.
pub fn names_in(folder: Path, case_name: Str) -> List<Text> {
  io.list_names(folder)
    .filter(name => name.starts_with(prefix(case_name)))
    .sorted_by(name => (name.size, name[..]))
}

pub fn Offcut.begin(folder: io.Folder, case_name: Str, start: Size, end: Size) -> Offcut {
  require start <= end

  // Only a draft whose bytes were never cut off can have been left behind.
  folder.remove(draft_name(case_name))
  draft = folder.create_new(draft_name(case_name), replacing: none, mode: 0o600)
  Offcut { case_name, draft, at: start, end }
}

// It's finished once the offcut is whole and has its name, and would outlast a power failure.
pub fn Offcut.step(edit self, folder: io.Folder, case: io.File) -> Progress {
  {
    size = min(@end - @at, step_bytes)
    @draft.add(case.read_exact(@at, size) else fail case.error(:changed))
    @at += size
    if @at == @end and not file_details.copy_permissions(case, @draft) {
      fail @draft.error(:denied)
    }

    // One sync of it all would hold up the daemon.
    @draft.sync()
    if @at == @end { @publish(folder) }
  } catch e {
    folder.remove(draft_name(@case_name)) catch _ {}  // The next try removes it otherwise.
    fail e
  }

  if @at < @end { :unfinished } else { :finished }
}

fn Offcut.publish(self, folder: io.Folder) {
  var number = 0
  loop {
    number += 1
    name = "{prefix(@case_name)}{number}"
    folder.rename_new(draft_name(@case_name), name) catch io.Error { reason: :exists, .. } {
      continue
    }

    return Log.line("{@case_name}: its damaged end is kept in {name}")
  }
}
