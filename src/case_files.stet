// What a case file is called, how it's added to, and how to tell that it's closed.
import io
import ./cases { Batch }
import ./entries { max_ending_bytes }
import ./orders { OrderId }

pub fn file_name(id: OrderId) -> Text { "{Int(id)}.jsonl" }

// Returns the ids of the folder's case files, in order.
pub fn ids_in(folder: io.Folder) -> List<Int> {
  folder.list_names("")
    .filter_map(name => {
      id = try (try name.strip_suffix(".jsonl")).to_int()
      if name == file_name(OrderId(id)) { id } else { none }
    })
    .sorted()
}

pub fn append(edit log: io.Appender, batch: Batch) {
  require log.size == batch.offset
  claim log.size <= batch.offset + batch.lines.size + (batch.closing?.size else 0)

  log.add(batch.lines)
  if batch.closing is some(line) {
    // A restart takes a closing line to mean that all before it is sound.
    log.sync()
    log.add(line)
    log.sync()
  }
}

// This saves reading every finished file at each start. A closing line with a long request takes
// more than one try.
pub fn ends_closed(file: io.File) -> Bool {
  size = file.size()
  var wanted = max_ending_bytes
  loop {
    start = max(size - wanted, 0)
    tail = file.read_exact(start, size - start) else fail file.error(:changed)
    if tail.trim_end().cut_last('\n').1 is some(line) {
      return entries.parse(line) is some(:closed(_))
    }

    if start == 0 { return false }
    wanted *= 2
  }
}
