// Whatever it names, two spellings that a reader would take for one name are never both accepted.
import random
import ./helpers { hour, release, run, sample_catalog }
import ./ledger { Ledger }
import ./refusals { Refusal, Subject }
import ./requirements { Model, Requirement, Target }
import ./run_log { Run }

// Each line has the ways to write what a reader sees as one character.
const glyphs: List<List<Text>> = [
  ["x", "X", "\u{ff58}", "\u{ff38}"],
  ["\u{e9}", "\u{c9}", "e\u{301}", "e\u{34f}\u{301}"],
  ["e", "E"],
  ["1", "\u{ff11}"],
  ["l", "L"],
  ["0", "\u{ff10}"],
  ["o", "O"],
  ["-", "\u{2010}", "\u{2011}", "\u{2013}", "\u{2212}", "\u{ff0d}"],
  ["_ _", "_  _", "_\u{a0}_", "_\u{3000}_", "_ \u{200b} _"],
  ["_"],
]

const invisible: List<Text> = ["\u{ad}", "\u{200b}", "\u{200d}", "\u{2060}", "\u{fe0f}", "\u{feff}"]

fn draw_name(edit rng: random.Rng) -> List<Int> {
  var name = List<Int>()
  for _ in 0..=rng.below(3) { name.push(rng.below(glyphs.size)) }
  name
}

fn spell(name: [Int], edit rng: random.Rng) -> Text {
  var spelling = ""
  for glyph in name {
    if rng.below(4) == 0 { spelling += invisible[rng.below(invisible.size)] }
    spelling += glyphs[glyph][rng.below(glyphs[glyph].size)]
  }

  if rng.below(4) == 0 { spelling += " " }
  spelling
}

// Adds a record under each name. No name that's drawn can clash with those that are here already.
fn add_named(subject: Subject, names: [Text]) {
  var sample = sample_catalog(), lab = Ledger(sample_catalog())
  for unit in ["S1", "S2"] { lab.add_unit(unit, "small") }
  lab.add_equipment("oven")
  lab.add_run(run("S1", "wear", 0, 10))
  full = Target { samples: 1, hours: 1 }
  for n, name in names {
    match subject {
      :model => sample.add_model(Model { name, family: "atlas", capacity_gb: 1 }, "A")
      :family => sample.add_model(Model { name: "M{n}", family: name, capacity_gb: 1 }, "A")
      :test => sample.add_requirement(Requirement { family: "atlas", test: name, full })
      :kind => sample.add_impact(name, "wear")
      :change => sample.add_release("small", release(name, "label", "B", 0))
      :revision => sample.add_release("small", release("ECO-{n}", "label", name, n))
      :unit => lab.add_unit(name, "small")
      :equipment => lab.add_equipment(name)
      :run => lab.add_run(Run { ..run("S2", "wear", n, n + 1), id: name })
      :failure => lab.add_failure(name, "S1 wear 0", hour(n))
    }
  }
}

test "a second spelling of a name is refused" (seed: u64) {
  var rng = random.new(seed)
  name = draw_name(edit rng)
  first = spell(name, edit rng)
  second = spell(name, edit rng)
  if first == second { return }
  for subject in Subject.all {
    expect add_named(subject, [first]) succeeds
    expect add_named(subject, [first, second]) fails Refusal
  }
}

test "names that a reader can tell apart are both accepted" (seed: u64) {
  var rng = random.new(seed)
  one = draw_name(edit rng)
  other = draw_name(edit rng)
  if one == other { return }
  first = spell(one, edit rng)
  second = spell(other, edit rng)
  for subject in Subject.all { expect add_named(subject, [first, second]) succeeds }
}

test "a name that can't be seen is refused" {
  expect add_named(each(Subject.all), [each(invisible)]) fails :bad_name(_)
}
