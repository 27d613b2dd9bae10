// Picks the variables that the user asked to see out of a process's environment.
import system

pub type LabelName = Text where not it.is_empty() and not it.has('='), "can't be empty or contain ="

pub data Label { name: LabelName, value: List<u8> }

// Returns a label for each name that `environment`, as /proc gives it, has. They're in the order of
// `names`, with no repeats.
pub fn pick(environment: [u8], names: [LabelName]) -> List<Label> {
  claim every label in result { names.has(label.name) and label.is_from(environment) }

  var labels = List<Label>()
  for name in names {
    if labels.any(label => label.name == name) { continue }
    if value_of(environment, system.raw_name_bytes(name)) is some(value) {
      labels.push(Label { name, value })
    }
  }

  labels
}

pub spec fn Label.is_from(self, environment: [u8]) -> Bool {
  has_entry(environment, system.raw_name_bytes(@name), @value)
}

// Like getenv, this takes the first entry with that name. One with no closing NUL may have been cut
// short, and doesn't count.
fn value_of(environment: [u8], name: [u8]) -> List<u8>? {
  claim if result is some(value) { has_entry(environment, name, value) }

  var start = 0
  while environment[start..].find(0) is some(size) {
    entry = environment[start..start + size]
    if entry.starts_with(name) and entry.get(name.size) == '=' {
      return copy entry[name.size + 1..]
    }

    start += size + 1
  }

  none
}

spec fn has_entry(environment: [u8], name: [u8], value: [u8]) -> Bool {
  any at in 0..environment.size { is_entry_at(environment, at, name, value) }
}

// An entry starts at `at`, and is NAME=VALUE with nothing more.
spec fn is_entry_at(environment: [u8], at: Int, name: [u8], value: [u8]) -> Bool {
  name_end = at + name.size
  end = name_end + 1 + value.size
  0 <= at
    and end < environment.size
    and (at == 0 or environment[at - 1] == 0)
    and environment[at..name_end] == name
    and environment[name_end] == '='
    and environment[name_end + 1..end] == value
    and not value.has(0)
    and environment[end] == 0
}
