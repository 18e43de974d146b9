// The models, what they have to pass, and how their designs have changed.
// Each method either accepts its record, or fails with a Refusal and changes nothing.
import ./designs { Change, Design, Impacts }
import ./refusals { Refusal }
import ./register { Register, check_name, check_spelling }
import ./requirements { Model, Requirement }

// A model took `change` as part of `revision`. One revision may bring several changes.
pub data Release { change: Change, revision: Text, at: Moment }

pub data Product { model: Model, first_revision: Text, releases: List<Release> = [] }

// Each revision after the first has one time, which no other has.
pub spec fn Product.has_clear_history(self) -> Bool {
  every one in @releases {
    one.revision != @first_revision
      and every other in @releases { (one.revision == other.revision) == (one.at == other.at) }
  }
}

internal spec fn Product.has_revision(self, revision: Str) -> Bool {
  revision == @first_revision or @releases.any(release => release.revision == revision)
}

pub type Catalog {
  internal readonly products: Register<Product>,
  internal readonly requirements: List<Requirement> = [],
  internal readonly impacts: Impacts = Impacts {},
  internal readonly changes: Register<Change>,
  internal readonly now: Moment,
}
  claim every name, product in @products.entries {
    product.model.name == name and product.has_clear_history()
  }
  claim every id, change in @changes.entries { change.id == id }
  claim every method {
    if fails { identical(self, old self) }
  }
  // Only a table's own methods change it, so nothing that was accepted is lost.
  claim every method except [add_model, add_release] { identical(@products, old @products) }
  claim every method except [add_requirement] { @requirements == old @requirements }
  claim every method except [add_impact] { identical(@impacts, old @impacts) }

// Records that are dated after `now` will be refused.
pub fn Catalog.new(now: Moment) -> Catalog {
  Catalog { products: Register.new(:model), changes: Register.new(:change), now }
}

// A mistyped year would otherwise hide a change, a fault or a failure from today's report.
internal fn Catalog.check_past(self, at: Moment) {
  if at > @now { fail Refusal.in_the_future }
}

internal fn Catalog.requires(self, family: Str, test: Str) -> Bool {
  @requirements.any(known => known.family == family and known.test == test)
}

pub fn Catalog.add_model(edit self, model: Model, first_revision: Str) fails Refusal {
  claim every name, before in old @products.entries { @products.entries.get(name) == before }
  claim if succeeds {
    @products.entries.get(model.name) == Product { model, first_revision }
  }

  check_name(:family, model.family)
  check_spelling(:family, model.family, @products.entries.map((_, known) => known.model.family))
  check_name(:revision, first_revision)
  if model.capacity_gb <= 0 { fail Refusal.bad_capacity }
  @products.add(model.name, Product { model, first_revision })
}

pub fn Catalog.add_requirement(edit self, requirement: Requirement) fails Refusal {
  claim if succeeds { @requirements == old @requirements + [requirement] }

  Requirement { family, test, full, conditional, .. } = requirement
  check_name(:test, test)
  check_spelling(:test, test, @requirements.map(known => known.test))
  if not @products.entries.any((_, product) => product.model.family == family) {
    fail Refusal.unknown(:family, family)
  }

  if @requires(family, test) { fail Refusal.duplicate(:test, test) }
  if full.hours.units.checked_mul(full.samples) is none { fail Refusal.target_too_large }
  if conditional is some(early) and (early.samples > full.samples or early.hours > full.hours) {
    fail Refusal.checkpoint_above_target
  }

  @requirements.push(requirement)
}

// Adds a row to the table of what invalidates what. With no test, it says that the kind is
// harmless.
pub fn Catalog.add_impact(edit self, kind: Str, test: Str?) fails Refusal {
  // The row is added, and nothing else in the table changes.
  claim if succeeds { @impacts.tests_by_kind.has(kind) }
  claim every known, _ in old @impacts.tests_by_kind { @impacts.tests_by_kind.has(known) }
  claim if succeeds {
    every other_kind: Text {
      every other_test: Text {
        @impacts.lists(other_kind, other_test)
          == ((other_kind == kind and test == other_test)
            or (old @impacts).lists(other_kind, other_test))
      }
    }
  }

  // A kind with a blank row affects no test, whichever rows come before or after it.
  claim if succeeds and test is none { @impacts.is_harmless(kind) }
  claim every known, _ in old @impacts.tests_by_kind {
    not (old @impacts).is_harmless(known) or @impacts.is_harmless(known)
  }

  check_name(:kind, kind)
  check_spelling(:kind, kind, @impacts.tests_by_kind.keys())
  if test is some(name) and not @requirements.any(known => known.test == name) {
    fail Refusal.unknown(:test, name)
  }

  // Beside a row that has a test, a blank may be a test that was forgotten.
  if @impacts.tests_by_kind.get(kind) is some(listed) and listed.is_empty() != (test is none) {
    fail Refusal.harmless_kind_has_test(kind)
  }

  edit tests = @impacts.tests_by_kind.get_or_insert(kind, Set())
  if test is some(name) { tests.add(name) }
}

// Releases may be added in any order. Their times say which revision follows which.
pub fn Catalog.add_release(edit self, model: Str, release: Release) fails Refusal {
  // Only this model takes the change.
  claim if succeeds { (old @products.entries).has(model) }
  claim every name, product in old @products.entries {
    @products.entries.get(name) is some(after)
      and (after.model, after.first_revision) == (product.model, product.first_revision)
      and after.releases
        == product.releases + if succeeds and name == model { [release] } else { [] }
  }

  change = release.change
  @check_past(release.at)
  if not @impacts.tests_by_kind.has(change.kind) { fail Refusal.unknown(:kind, change.kind) }
  @products.get(model).check_release(release)
  match @changes.entries.get(change.id) {
    some(known) => if known != change { fail Refusal.change_has_two_kinds(change.id) }
    none => @changes.add(change.id, change)
  }

  @products.get(model).releases.push(release)
}

fn Product.check_release(self, release: Release) {
  revision = release.revision
  check_name(:revision, revision)
  check_spelling(:revision, revision, @releases.map(other => other.revision) + [@first_revision])
  if revision == @first_revision { fail Refusal.change_in_first_revision(revision) }
  for other in @releases {
    if other.change.id == release.change.id { fail Refusal.duplicate(:change, other.change.id) }
    if other.revision == revision {
      if other.at != release.at { fail Refusal.revision_has_two_times(revision) }
    } else if other.at == release.at {
      fail Refusal.revisions_tie(other.revision, revision)
    }
  }
}

pub fn Product.revision_at(self, at: Moment) -> Text {
  released = @releases.filter(release => release.at <= at)
  released.max_by(release => release.at)?.revision else @first_revision
}

pub spec fn Product.changes_by(self, at: Moment) -> [Change] {
  @releases.filter(release => release.at <= at).map(release => release.change)
}

pub fn Product.design_at(self, at: Moment) -> Design {
  claim result == @changes_by(at)
  claim every release in @releases { release.at > at or result.has(release.change) }
  claim every change in result {
    any release in @releases { release.change == change and release.at <= at }
  }

  @releases.filter(release => release.at <= at).map(release => release.change)
}

// Returns none for the first revision, which has always existed.
pub fn Product.released_at(self, revision: Str) -> Moment? {
  if revision == @first_revision { return none }
  release = @releases.first_where(known => known.revision == revision)
    else fail Refusal.unknown(:revision, revision)
  release.at
}

// A revision has its own changes, and those of the revisions before it.
pub spec fn Product.changes_in(self, revision: Str) -> [Change] {
  @releases
    .filter(release => @releases.any(own => own.revision == revision and release.at <= own.at))
    .map(release => release.change)
}

pub fn Product.design_of(self, revision: Str) -> Design {
  claim if succeeds and @has_clear_history() { result == @changes_in(revision) }

  if @released_at(revision) is some(at) { @design_at(at) } else { [] }
}
