// Adds reworked units to a Ledger oldest serial first, in whatever order their rows came.
import ./ledger { Ledger }
import ./refusals { Refusal }
import ./rows { RefusedRow }

pub data Rework { unit: Text, model: Text, former_serial: Text, line: Int }

// A former serial's row may come later in the file, so reworked units wait here until it's all
// read.
pub type Reworks { waiting: Map<Text, Rework> }

pub data SerialsLoop { former: Text, line: Int }

SerialsLoop is Shown {
  fn text(self) -> Text {
    "former serial \"{@former}\" leads back to the same unit, on line {@line}"
  }
}

pub fn Reworks.new() -> Reworks { Reworks { waiting: Map() } }

pub fn Reworks.hold(edit self, take rework: Rework) fails Refusal {
  if @waiting.has(rework.unit) { fail Refusal.duplicate(:unit, rework.unit) }
  @waiting[rework.unit] = rework
}

// The units that have no former serial have to be in `lab` already.
pub fn Reworks.add_to(edit self, edit lab: Ledger) {
  for serial in @waiting.keys() {
    for Rework { unit, model, former_serial, line } in reverse @take_chain(serial) {
      lab.add_unit(unit, model, former_serial) catch refusal { fail RefusedRow { refusal, line } }
    }
  }
}

// Removes and returns this serial's row, then its former serial's, and so on while they're waiting.
fn Reworks.take_chain(edit self, serial: Str) -> List<Rework> {
  var chain = List<Rework>(), next: Text = serial
  while @waiting.swap_remove(next) is some(rework) {
    next = rework.former_serial
    chain.push(rework)
  }

  if chain.last() is some(last) and chain.any(rework => rework.unit == next) {
    fail SerialsLoop { former: next, line: last.line }
  }

  chain
}
