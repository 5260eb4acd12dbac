// Finds all the copies of many strings in a text, by the method of Aho and Corasick. Both come from
// a record, so the time and the memory have to be linear however the strings nest. Neither searcher
// in extra/multi_search manages that for copies that overlap.
import ./runs { Run }

// A state stands for a prefix of one of the strings, and the first for the empty one. `fallback` is
// the state for its longest proper suffix that has one. `longest` is the size of the longest whole
// string that it ends with, or 0.
data State { fallback: Int = 0, longest: Int = 0, first_child: Int = 0, children: Int = 0 }

// `last_bytes` has the byte that leads to each state.
pub type Finder { states: List<State> = [State {}], last_bytes: List<u8> = [0] }

// A string that's been added as far as `state`.
data Pending { bytes: [u8], state: Int = 0 }

pub fn Finder.new(strings: [Text]) -> Finder {
  var finder = Finder {}, depth = 0

  // Shorter prefixes are added first, so each fallback is complete before it's needed. Sorting
  // keeps a state's children together.
  var pending = strings.map(string => Pending { bytes: string.bytes })
  pending.sort_by(string => string.bytes)
  loop {
    pending.retain(string => string.bytes.size > depth)
    if pending.is_empty() { return finder }
    for edit string in pending {
      string.state = finder.add_child(string.state, string.bytes[depth])
      if string.bytes.size == depth + 1 { finder.states[string.state].longest = depth + 1 }
    }

    depth += 1
  }
}

fn Finder.add_child(edit self, parent: Int, byte: u8) -> Int {
  if @child(parent, byte) is some(existing) { return existing }
  fallback = if parent == 0 { 0 } else { @step(@states[parent].fallback, byte) }
  added = @states.size
  @states.push(State { fallback, longest: @states[fallback].longest })
  @last_bytes.push(byte)
  if @states[parent].children == 0 { @states[parent].first_child = added }
  @states[parent].children += 1
  added
}

fn Finder.child(self, parent: Int, byte: u8) -> Int? {
  State { first_child, children, .. } = @states[parent]
  first_child + try @last_bytes[first_child..first_child + children].find(byte)
}

fn Finder.step(self, from: Int, byte: u8) -> Int {
  var state = from
  loop {
    if @child(state, byte) is some(next) { return next }
    if state == 0 { return 0 }
    state = @states[state].fallback
  }
}

// Copies that overlap or touch make one run between them.
pub fn Finder.runs(self, text: [u8]) -> List<Run> {
  if @states.size == 1 { return [] }  // With nothing to find, the text needn't be read.

  var found = List<Run>(), state = 0
  for at, byte in text {
    state = @step(state, byte)
    if @states[state].longest == 0 { continue }
    var start = at + 1 - @states[state].longest
    while found.last() is some(earlier) and earlier.end >= start {
      start = min(start, earlier.start)
      _ = found.pop()
    }

    found.push(Run { start, end: at + 1 })
  }

  found
}
