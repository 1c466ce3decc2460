// Finds out whether any of a great many deletions does something, without looking at each one.
//
// Alike deletions are kept in a tree by their times. Each branch has a bound, which is a deletion
// that does all that the branch's do, so a question that the bound fails skips the whole branch.
import ./periods { Period, Time }
import ./readings { BatchNumber, Deletion, is_covered }

const leaf_size = 8

// What a deletion is wanted for. See the methods of the same names on `Nearby` and `DeletionIndex`.
type Question =
  | takes(sensor: Str, at: Time, value: u64, after: BatchNumber)
  | takes_all(sensor: Str, at: Time, after: BatchNumber)
  | near(sensor: Str, period: Period)
  | covers(read Deletion)

fn answers(deletion: Deletion, question: Question) -> Bool {
  match question {
    :takes(sensor, at, value, after) => deletion.batch > after and deletion.takes(sensor, at, value)
    :takes_all(sensor, at, after) => deletion.batch > after and deletion.takes_all(sensor, at)
    :near(sensor, period) => deletion.period.overlaps(period) and deletion.applies_to(sensor)
    :covers(other) => deletion.covers(other)
  }
}

type Tree {
  bound: Deletion,
  leaves: List<Deletion> = [],
  branches: List<Tree> = [],
  members: ProofOnly<List<Deletion>>,
}
  claim every each in @members { @bound.covers(each) }
  claim every each: Deletion {
    @members.has(each)
      == (@leaves.has(each) or any branch in @branches { branch.members.has(each) })
  }

// allow(deep-input): each level halves the deletions, so there are fewer than 64.
fn Tree.new(deletions: [Deletion]) -> Tree {
  require deletions.size > 0
  claim result.members == deletions

  if deletions.size > leaf_size {
    half = deletions.size / 2
    (early, late) = (Tree.new(deletions[..half]), Tree.new(deletions[half..]))
    return Tree {
      bound: early.bound.joined(late.bound),
      branches: [early, late],
      members: proof_only(deletions),
    }
  }

  var bound = copy deletions[0]
  for each in deletions { bound = bound.joined(each) }

  Tree { bound, leaves: copy deletions, members: proof_only(deletions) }
}

fn Tree.has(self, question: Question) -> Bool {
  claim result == any each in @members { answers(each, question) }

  if not answers(@bound, question) { return false }
  for branch in @branches {
    if branch.has(question) { return true }
  }

  @leaves.any(each => answers(each, question))
}

// A bound over different sensors or kinds would rule little out, so each has a tree of its own.
type Kind = plain | above | below | at
data Group { sensor: Text?, kind: Kind }

fn group_of(deletion: Deletion) -> Group {
  kind = match deletion.selection {
    none => Kind.plain
    some(:above(_)) => :above
    some(:below(_)) => :below
    some(:at(_)) => :at
  }

  Group { sensor: deletion.sensor, kind }
}

// This is cheap to copy.
pub type DeletionIndex {
  trees: Frozen<Map<Group, Frozen<Tree>>>,
  pub readonly all: ProofOnly<List<Deletion>>,
}
  claim every _, tree in @trees.value {
    every each in tree.members { @all.has(each) }
  }
  claim every each in @all {
    @trees.get(group_of(each)) is some(tree) and tree.members.has(each)
  }

pub fn DeletionIndex.new(deletions: [Deletion]) -> DeletionIndex {
  claim result.all == deletions

  var trees = Map<Group, Frozen<Tree>>()
  groups = deletions.group_by(each => group_of(each))
  for group, members in groups {
    invariant every _, tree in trees {
      every each in tree.members { deletions.has(each) }
    }

    invariant every each in deletions {
      _rest.has(group_of(each))
        or (trees.get(group_of(each)) is some(tree) and tree.members.has(each))
    }

    trees[group] = Frozen.of(Tree.new(members.sorted_by(each => each.period.first)))
  }

  DeletionIndex { trees: Frozen.of(trees), all: proof_only(deletions) }
}

// Returns the trees that have the sensor's deletions, and those for every sensor.
fn DeletionIndex.trees_for(self, sensor: Text?) -> List<Frozen<Tree>> {
  claim every tree in result {
    every each in tree.members { @all.has(each) }
  }

  claim every each in @all {
    if each.sensor is none or each.sensor == sensor {
      any tree in result { tree.members.has(each) }
    }
  }

  if @trees.is_empty() { return [] }
  var found = List<Frozen<Tree>>()
  for kind in Kind.all {
    if @trees.get(Group { sensor, kind }) is some(tree) { found.push(tree) }
    if @trees.get(Group { sensor: none, kind }) is some(tree) { found.push(tree) }
  }

  found
}

// Returns the part of the index that's needed to ask about the sensor's times in the period.
pub fn DeletionIndex.near(self, sensor: Str, period: Period) -> Nearby {
  claim result.all == @all and result.sensor == sensor and result.period == period

  trees = @trees_for(sensor).filter(tree => tree.has(:near(sensor, period)))
  Nearby { trees, sensor, period: proof_only(period), all: @all }
}

// Whether one of the deletions does all that this one does.
pub fn DeletionIndex.covers(self, deletion: Deletion) -> Bool {
  claim result == is_covered(deletion, @all)

  @trees_for(deletion.sensor).any(tree => tree.has(:covers(deletion)))
}

// The deletions that could do anything to one sensor's readings in one period.
pub type Nearby {
  trees: List<Frozen<Tree>>,
  pub readonly sensor: Str,
  pub readonly period: ProofOnly<Period>,
  pub readonly all: ProofOnly<List<Deletion>>,
}
  claim every tree in @trees {
    every each in tree.members { @all.has(each) }
  }
  claim every each in @all {
    if each.applies_to(@sensor) and each.period.overlaps(@period) {
      any tree in @trees { tree.members.has(each) }
    }
  }

pub fn Nearby.is_empty(self) -> Bool { @trees.is_empty() }

// Whether a deletion from after the batch takes this value at this time.
pub fn Nearby.takes(self, at: Time, value: u64, after: BatchNumber) -> Bool {
  claim if @period.has(at) {
    result == any each in @all { each.batch > after and each.takes(@sensor, at, value) }
  }

  @trees.any(tree => tree.has(:takes(@sensor, at, value, after)))
}

// Whether one with no selection takes this time.
pub fn Nearby.takes_all(self, at: Time, after: BatchNumber) -> Bool {
  claim if @period.has(at) {
    result == any each in @all { each.batch > after and each.takes_all(@sensor, at) }
  }

  @trees.any(tree => tree.has(:takes_all(@sensor, at, after)))
}
