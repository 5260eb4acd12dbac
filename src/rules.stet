// A rule says which records are wanted. Each order has one, and a service's instructions are the
// rules of all its orders, combined.
import json { Json }
import ./records { Level, Record }

// `conditions` gives the value that each of those paths must have.
pub data Rule { customer: Text, level: Level = :debug, conditions: Map<Text, Text> = Map() }

pub Rule is Json

pub fn Rule.matches(self, record: Record) -> Bool {
  claim result
    == (record.customer == @customer
      and record.level.severity() >= @level.severity()
      and every path, value in @conditions { records.is_at(record.body, path, value) })

  record.customer == @customer
    and record.level.is_at_least(@level)
    and @conditions.all((path, value) => record.body.has(path, value))
}

spec fn includes(broad: Rule, narrow: Rule) -> Bool {
  every record: Record {
    if narrow.matches(record) { broad.matches(record) }
  }
}

// Whether this rule makes `other` unnecessary.
fn Rule.covers(self, other: Rule) -> Bool {
  claim if result { includes(self, other) }

  other.customer == @customer
    and other.level.is_at_least(@level)
    and @conditions.all((path, value) => other.conditions.get(path) == value)
}

// Compares each pair of rules once, since every service needs its own selection of them combined.
pub type Rulebook { pub readonly rules: List<Rule>, covers: List<List<Bool>> }
  claim @covers.size == @rules.size
  claim every broad, row in @covers {
    row.size == @rules.size and every narrow, is_covered in row {
      if is_covered { includes(@rules[broad], @rules[narrow]) }
    }
  }

pub fn Rulebook.new(rules: [Rule]) -> Rulebook {
  Rulebook { rules, covers: rules.map(broad => rules.map(narrow => broad.covers(narrow))) }
}

// Returns the rules at the positions in `wanted`, without those that another of them covers.
pub fn Rulebook.combine(self, wanted: [Int]) -> List<Rule> {
  require every at in wanted { 0 <= at < @rules.size }

  // Nothing that's wanted is left off, and nothing else is switched on.
  claim every record: Record {
    result.any(rule => rule.matches(record)) == wanted.any(at => @rules[at].matches(record))
  }

  var combined = List<Int>()
  for at in wanted {
    if combined.any(kept => @covers[kept][at]) { continue }
    combined.retain(kept => not @covers[at][kept])
    combined.push(at)
  }

  combined.map(at => @rules[at])
}
