// A rule says which records are wanted. Each order has one, and a service's instructions are the
// rules of all its orders, combined.
import json { Json }
import ./records { Level, Record }

// `conditions` gives the value that each of those paths must have.
pub data Rule { customer: Text, level: Level = :debug, conditions: Map<Text, Text> = Map() }

pub Rule is Json

pub fn Rule.matches(self, record: Record) -> Bool {
  record.customer == @customer
    and record.level.is_at_least(@level)
    and @conditions.all((path, value) => record.body.has(path, value))
}

// Whether this rule makes `other` unnecessary.
fn Rule.covers(self, other: Rule) -> Bool {
  claim every record: Record {
    if result and other.matches(record) { @matches(record) }
  }

  other.customer == @customer
    and other.level.is_at_least(@level)
    and @conditions.all((path, value) => other.conditions.get(path) == value)
}

// Leaves out each rule that another covers.
pub fn combine(wanted: [Rule]) -> List<Rule> {
  // Nothing that's wanted is left off, and nothing else is switched on.
  claim every record: Record {
    result.any(rule => rule.matches(record)) == wanted.any(rule => rule.matches(record))
  }

  var combined = List<Rule>()
  for rule in wanted {
    if combined.any(kept => kept.covers(rule)) { continue }
    combined.retain(kept => not rule.covers(kept))
    combined.push(rule)
  }

  combined
}
