// Finds out whether any of a great many deletions does something, without looking at each one.
//
// Alike deletions are kept in a tree by their times. Each branch has a bound, which is a deletion
// that does all that the branch's do, so a question that the bound fails skips the whole branch.
import ./periods { Period }
import ./readings { Deletion, Reading, is_covered }

const leaf_size = 8

// Asks for a deletion that hides a reading, that hides or blanks one, that has something of a
// period, or that does all that another does.
pub type Question = hides(Reading) | changes(Reading) | meets(Period) | covers(read Deletion)

pub fn answers(deletion: Deletion, sensor: Str, question: Question) -> Bool {
  match question {
    :hides(reading) => deletion.hides(sensor, reading)
    :changes(reading) => deletion.hides(sensor, reading) or deletion.blanks(sensor, reading)
    :meets(period) => deletion.period.overlaps(period) and deletion.applies_to(sensor)
    :covers(other) => deletion.covers(other)
  }
}

pub type Tree {
  bound: Deletion,
  leaves: List<Deletion> = [],
  branches: List<Tree> = [],
  pub readonly members: ProofOnly<List<Deletion>>,
}
  claim every each in @members { @bound.covers(each) }
  claim every each: Deletion {
    @members.has(each)
      == (@leaves.has(each) or any branch in @branches { branch.members.has(each) })
  }

// allow(deep-input): each level halves the deletions, so there are fewer than 64.
fn Tree.new(deletions: [Deletion]) -> Tree {
  require deletions.size > 0
  claim result.members == deletions

  if deletions.size > leaf_size {
    half = deletions.size / 2
    (early, late) = (Tree.new(deletions[..half]), Tree.new(deletions[half..]))
    return Tree {
      bound: early.bound.joined(late.bound),
      branches: [early, late],
      members: proof_only(deletions),
    }
  }

  var bound = copy deletions[0]
  for each in deletions { bound = bound.joined(each) }

  Tree { bound, leaves: copy deletions, members: proof_only(deletions) }
}

pub fn Tree.has(self, sensor: Str, question: Question) -> Bool {
  claim result == any each in @members { answers(each, sensor, question) }

  if not answers(@bound, sensor, question) { return false }
  for branch in @branches {
    if branch.has(sensor, question) { return true }
  }

  @leaves.any(each => answers(each, sensor, question))
}

// A bound over different sensors or kinds would rule little out, so each has a tree of its own.
type Kind = plain | above | below | at
data Group { sensor: Text?, kind: Kind }

fn group_of(deletion: Deletion) -> Group {
  kind = match deletion.selection {
    none => Kind.plain
    some(:above(_)) => :above
    some(:below(_)) => :below
    some(:at(_)) => :at
  }

  Group { sensor: deletion.sensor, kind }
}

// This is cheap to copy.
pub type DeletionIndex {
  trees: Frozen<Map<Group, Frozen<Tree>>>,
  pub readonly all: ProofOnly<List<Deletion>>,
}
  claim every _, tree in @trees.value {
    every each in tree.members { @all.has(each) }
  }
  claim every each in @all {
    @trees.get(group_of(each)) is some(tree) and tree.members.has(each)
  }

pub fn DeletionIndex.new(deletions: [Deletion]) -> DeletionIndex {
  claim result.all == deletions

  var trees = Map<Group, Frozen<Tree>>()
  groups = deletions.group_by(each => group_of(each))
  for group, members in groups {
    invariant every _, tree in trees {
      every each in tree.members { deletions.has(each) }
    }

    invariant every each in deletions {
      _rest.has(group_of(each))
        or (trees.get(group_of(each)) is some(tree) and tree.members.has(each))
    }

    trees[group] = Frozen.of(Tree.new(members.sorted_by(each => each.period.first)))
  }

  DeletionIndex { trees: Frozen.of(trees), all: proof_only(deletions) }
}

// Returns the trees that have the sensor's deletions, and those for every sensor.
fn DeletionIndex.trees_for(self, sensor: Text?) -> List<Frozen<Tree>> {
  claim every tree in result {
    every each in tree.members { @all.has(each) }
  }

  claim every each in @all {
    if each.sensor is none or each.sensor == sensor {
      any tree in result { tree.members.has(each) }
    }
  }

  if @trees.is_empty() { return [] }
  var found = List<Frozen<Tree>>()
  for kind in Kind.all {
    if @trees.get(Group { sensor, kind }) is some(tree) { found.push(tree) }
    if @trees.get(Group { sensor: none, kind }) is some(tree) { found.push(tree) }
  }

  found
}

// Returns the trees that could do anything to the sensor's readings in the period.
pub fn DeletionIndex.near(self, sensor: Str, period: Period) -> List<Frozen<Tree>> {
  claim every tree in result {
    every each in tree.members { @all.has(each) }
  }

  claim every each in @all {
    if each.applies_to(sensor) and each.period.overlaps(period) {
      any tree in result { tree.members.has(each) }
    }
  }

  @trees_for(sensor).filter(tree => tree.has(sensor, :meets(period)))
}

// Whether one of the deletions does all that this one does.
pub fn DeletionIndex.covers(self, deletion: Deletion) -> Bool {
  claim result == is_covered(deletion, @all)

  @trees_for(deletion.sensor).any(tree => tree.has("", :covers(deletion)))
}
