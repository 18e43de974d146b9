// Things that records refer to by name. A misspelled name is refused, and never starts a new entry.
import unicode
import ./refusals { Refusal, Subject }

pub type Register<T: Owned> {
  subject: Subject,
  pub readonly entries: Map<Text, T>,
  folded_names: Set<Text>,
}
  claim every name, _ in @entries { @folded_names.has(unicode.name_key(name)) }
  // No two names differ only in case.
  claim every name, _ in @entries {
    every other, _ in @entries {
      other == name or unicode.name_key(other) != unicode.name_key(name)
    }
  }

pub fn Register.new(subject: Subject) -> Register<T> {
  Register { subject, entries: Map(), folded_names: Set() }
}

// Names that differ only in case are duplicates, or "sn1" and "SN1" could be two samples.
pub fn Register.add(edit self, name: Str, take entry: T) {
  // An entry is never replaced.
  claim if succeeds { not (old @entries).has(name) }

  check_name(@subject, name)
  if not @folded_names.add(unicode.name_key(name)) { fail Refusal.duplicate(@subject, name) }
  @entries[name] = entry
}

pub fn Register.get(self, name: Str) -> edit T fails Refusal {
  @entries.get(name) else fail Refusal.unknown(@subject, name)
}

// A control character in a name could forge or hide a line of the report.
pub fn check_name(subject: Subject, name: Str) {
  if unicode.trim(name).is_empty() or name.chars.any(c => c < ' ' or c.is_unsafe_to_print()) {
    fail Refusal.bad_name(subject)
  }
}

// A name that many rows share has one spelling. If "NAND" and "nand" were two kinds of change, each
// would leave the other's tests with their credit.
pub fn check_spelling(subject: Subject, name: Str, known_names: [Text]) {
  key = unicode.name_key(name)
  for known in known_names {
    if known != name and unicode.name_key(known) == key {
      fail Refusal.spelled_two_ways(subject, name, known)
    }
  }
}
