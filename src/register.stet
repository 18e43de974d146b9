// Things that records refer to by name. A misspelled name is refused, and never starts a new entry.
import unicode
import ./refusals { Refusal, Subject }

pub type Register<T: Owned> {
  subject: Subject,
  pub readonly entries: Map<Text, T>,
  folded_names: Set<Text>,
}
  claim every name, _ in @entries { @folded_names.has(name_key(name)) }
  // No two names look alike.
  claim every name, _ in @entries {
    every other, _ in @entries { other == name or name_key(other) != name_key(name) }
  }

pub fn Register.new(subject: Subject) -> Register<T> {
  Register { subject, entries: Map(), folded_names: Set() }
}

// Names that look alike are duplicates, or "sn1" and "SN1" could be two samples.
pub fn Register.add(edit self, name: Str, take entry: T) {
  // An entry is never replaced.
  claim if succeeds { not (old @entries).has(name) }

  check_name(@subject, name)
  if not @folded_names.add(name_key(name)) { fail Refusal.duplicate(@subject, name) }
  @entries[name] = entry
}

pub fn Register.get(self, name: Str) -> edit T fails Refusal {
  @entries.get(name) else fail Refusal.unknown(@subject, name)
}

// Names look alike if they differ only in case, in characters that can't be seen, in the width of a
// character, or in the kind of dash or space. Pasting from a document makes such differences.
fn name_key(name: Str) -> Text {
  var visible = ""
  for c in name.chars {
    if not unicode.is_default_ignorable(c) {
      visible.push_char(if is_dash(c) { '-' } else { c })
    }
  }

  unicode.name_key(unicode.words(unicode.nfkc(visible)).join(" "))
}

const minus_sign: Char = '\u{2212}'

fn is_dash(c: Char) -> Bool { c == minus_sign or unicode.category(c) == :dash_punctuation }

// A control character in a name could forge or hide a line of the report.
pub fn check_name(subject: Subject, name: Str) {
  if name_key(name).is_empty() or name.chars.any(c => c < ' ' or c.is_unsafe_to_print()) {
    fail Refusal.bad_name(subject)
  }
}

// A name that many rows share has one spelling. If "NAND" and "nand" were two kinds of change, each
// would leave the other's tests with their credit.
pub fn check_spelling(subject: Subject, name: Str, known_names: [Text]) {
  if known_names.any(known => known == name) { return }
  key = name_key(name)
  for known in known_names {
    if name_key(known) == key { fail Refusal.spelled_two_ways(subject, name, known) }
  }
}
