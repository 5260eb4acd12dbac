// Takes up a case file that was left open, so that more can be added to it. The file is read, any
// damaged lines are saved as an offcut, and only then is it cut back to its sound lines.
import io
import ./case_files { file_name }
import ./cases { Case }
import ./entries { Outcome }
import ./history { Reader }
import ./offcuts { Offcut }
import ./orders { OrderId }

pub type Reopening { pub readonly id: OrderId, log: io.Appender, stage: Stage }

type Stage = reading(Reader) | saving(Offcut, SoundPart)

// What the file's first `size` bytes come to.
type SoundPart { size: Size, case: Case, has_met_its_error: Bool }

// A file that's foreign isn't one that the daemon could have written for that order. Neither it nor
// a closed one is changed.
pub type Step = unfinished(Reopening) | reopened(Reopened) | closed | foreign

// `case` carries on from the end of `log`.
pub data Reopened { log: io.Appender, case: Case, has_met_its_error: Bool }

pub fn Reopening.begin(folder: io.Folder, id: OrderId) -> Reopening {
  Reopening { id, log: folder.open_appender(file_name(id), wait: 0s), stage: :reading(Reader()) }
}

pub fn Reopening.step(take self, folder: io.Folder, now: Moment) -> Step {
  progress = match edit @stage {
    :reading(reader) => reader.step(@log.file)
    :saving(offcut, _) => offcut.step(folder, @log.file)
  }

  if progress is :unfinished { return :unfinished(self) }
  Reopening { id, log, stage } = take self
  match take stage {
    :reading(reader) => after_reading(id, log, reader, folder, now)
    :saving(_, sound) => :reopened(cut_back(id, log, sound))
  }
}

// Takes all the steps at once. Returns none if the file is closed or foreign.
pub fn Reopening.finish(take self, folder: io.Folder, now: Moment) -> Reopened? {
  var rest = self
  loop {
    match rest.step(folder, now) {
      :unfinished(next) => rest = next
      :reopened(found) => return found
      :closed | :foreign => return none
    }
  }
}

fn after_reading(
  id: OrderId,
  take log: io.Appender,
  reader: Reader,
  folder: io.Folder,
  now: Moment,
) -> Step {
  if reader.history?.closed is not none { return :closed }
  sound = sound_part(reader, id, now) else {
    Log.line("{file_name(id)} isn't that order's case file, so it's left alone")
    return :foreign
  }

  // Half a line isn't worth an offcut.
  if reader.lines_end <= sound.size { return :reopened(cut_back(id, log, sound)) }
  if reader.lines_end > log.size { fail log.file.error(:changed) }
  offcut = Offcut.begin(folder, file_name(id), sound.size, log.size)
  :unfinished(Reopening { id, log, stage: :saving(offcut, sound) })
}

// Returns none if the file is foreign. Only the id is compared, since a restart knows nothing else
// of an order but what its file says. A repair may know more, and checks that before it begins.
fn sound_part(reader: Reader, id: OrderId, now: Moment) -> SoundPart? {
  past = try reader.history
  if past.order.id != id { return none }
  case = try past.resume(now)
  SoundPart { size: past.size, case, has_met_its_error: past.has_met_its_error(now) }
}

// The cut fails if someone else has changed the file's size while it was being read.
fn cut_back(id: OrderId, take log: io.Appender, take sound: SoundPart) -> Reopened {
  SoundPart { size, case, has_met_its_error } = take sound
  if size != log.size {
    Log.line("{file_name(id)}: cutting off a damaged end of {log.size - size} bytes")
    log.cut_to(size)

    // Otherwise a power failure could mix the old end with the lines that replace it.
    log.sync()
  }

  Reopened { log, case, has_met_its_error }
}

pub fn Reopened.close(take self, why: Outcome, now: Moment) {
  case_files.append(edit @log, @case.close(why, now))
}
