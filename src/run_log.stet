// Files each run in its batch, and finds it again by its id or its position.
import csv
import ./catalog { Catalog, Product }
import ./designs { Design }
import ./refusals { Refusal }
import ./register { Register }
import ./requirements { Model }
import ./serials { Serials }

// One unit's stay on one test. It names the revision, since a unit can be reflashed or reworked.
pub data Run {
  id: Text,
  unit: Text,
  revision: Text,
  test: Text,
  equipment: Text,
  start: Moment,
  end: Moment,
}

pub Run is csv.Csv { id as "run" }

internal spec fn Run.is_of(self, unit: Str, serials: Serials) -> Bool {
  serials.newest(@unit) == unit
}

internal spec fn Run.overlaps(self, other: Run, serials: Serials) -> Bool {
  serials.newest(@unit) == serials.newest(other.unit)
    and @test == other.test
    and @start < other.end
    and other.start < @end
}

// The same drive went back on the same test, on another revision.
internal spec fn Run.is_retest_of(self, earlier: Run, serials: Serials) -> Bool {
  serials.newest(@unit) == serials.newest(earlier.unit)
    and @test == earlier.test
    and @revision != earlier.revision
    and earlier.end <= @start
}

// All the runs of one test on one revision of one model. Either all count for a model, or none do.
pub data Batch {
  model: Model,
  revision: Text,
  design: Frozen<Design>,
  test: Text,
  runs: List<Run> = [],
}

// A run never moves once it's been added.
pub data RunPosition { batch: Int, run: Int }

data BatchKey { model: Text, revision: Text, test: Text }
data DesignKey { model: Text, revision: Text }

pub type RunLog {
  pub readonly batches: List<Batch> = [],
  pub readonly positions: Register<RunPosition>,  // These are by the runs' ids.
  batch_positions: Map<BatchKey, Int> = Map(),
  // A long history's designs are large, so a revision's batches share one copy.
  designs: Map<DesignKey, Frozen<Design>> = Map(),
}
  // Each run is filed under its own test and revision.
  claim every batch in @batches {
    every run in batch.runs { run.test == batch.test and run.revision == batch.revision }
  }
  claim every key, at in @batch_positions {
    @batches.get(at) is some(batch)
      and batch.model.name == key.model
      and batch.test == key.test
      and batch.revision == key.revision
  }
  // An id names just one run.
  claim every id, position in @positions.entries { position.find_in(@batches)?.id == id }
  claim every b, batch in @batches {
    every r, run in batch.runs {
      @positions.entries.get(run.id) is some(position) and position.batch == b and position.run == r
    }
  }

pub spec fn runs_in(batches: [Batch]) -> [Run] { batches.flat_map(batch => batch.runs) }

pub spec fn has_no_overlaps(batches: [Batch], serials: Serials) -> Bool {
  every b, batch in batches {
    every r, run in batch.runs {
      every c, other_batch in batches {
        every s, other in other_batch.runs {
          (b == c and r == s) or not run.overlaps(other, serials)
        }
      }
    }
  }
}

pub spec fn RunPosition.find_in(self, batches: [Batch]) -> Run? {
  (try batches.get(@batch)).runs.get(@run)
}

// No run has moved, and none is new but the one at `position`.
pub spec fn gains_only(position: RunPosition, before: [Batch], after: [Batch]) -> Bool {
  (every other: RunPosition {
    other.find_in(before) is none or other.find_in(after) == other.find_in(before)
  })
    and every b, batch in after {
      every r, run in batch.runs {
        (b == position.batch and r == position.run) or before.get(b)?.runs.get(r) == run
      }
    }
}

// Each batch has the model and the design that the catalog gives for its revision.
pub spec fn RunLog.follows(self, catalog: Catalog) -> Bool {
  (every batch in @batches { is_design_of(batch, catalog) }) and every key, design in @designs {
    catalog.products.entries.get(key.model) is some(product)
      and design.value == product.changes_in(key.revision)
  }
}

spec fn is_design_of(batch: Batch, catalog: Catalog) -> Bool {
  catalog.products.entries.get(batch.model.name) is some(product)
    and batch.model == product.model
    and batch.design.value == product.changes_in(batch.revision)
}

pub fn RunLog.new() -> RunLog { RunLog { positions: Register.new(:run) } }

pub fn RunLog.at(self, position: RunPosition) -> read Run {
  @batches[position.batch].runs[position.run]
}

// Returns where this run would be filed, if it were added next.
pub fn RunLog.next_position(self, run: Run, model: Model) -> RunPosition {
  match @batch_positions.get(batch_key(run, model)) {
    some(batch) => RunPosition { batch, run: @batches[batch].runs.size }
    none => RunPosition { batch: @batches.size, run: 0 }
  }
}

fn batch_key(run: Run, model: Model) -> BatchKey {
  BatchKey { model: model.name, revision: run.revision, test: run.test }
}

pub fn RunLog.add(edit self, take run: Run, product: Product, position: RunPosition) fails Refusal {
  proved require product.has_revision(run.revision)
  proved require position == @next_position(run, product.model)

  claim if succeeds {
    is_permutation(runs_in(@batches), runs_in(old @batches) + [old run])
  }

  claim if succeeds {
    position.find_in(@batches) == old run and gains_only(position, old @batches, @batches)
  }

  claim every id, known in old @positions.entries { @positions.entries.get(id) == known }

  @positions.add(run.id, position)
  if position.batch == @batches.size {
    design = @designs.get_or_insert_by(
      DesignKey { model: product.model.name, revision: run.revision },
      () => Frozen.of(product.design_of(run.revision)),
    )
    @batch_positions[batch_key(run, product.model)] = position.batch
    @batches.push(Batch { model: product.model, revision: run.revision, design, test: run.test })
  }

  push_run(edit @batches, position.batch, run)
}

fn push_run(edit batches: List<Batch>, at: Int, take run: Run) {
  claim is_permutation(runs_in(batches), runs_in(old batches) + [old run])

  batches[at].runs.push(run)
}
