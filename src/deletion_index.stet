// Finds out whether any of a great many deletions does something, without looking at each one.
//
// Alike deletions are kept in a tree by their times. Each branch has a bound, which is a deletion
// that does all that the branch's do, so a question that the bound fails skips the whole branch.
import ./periods { Period, Time }
import ./readings { BatchNumber, Deletion, Reading, is_covered }

const leaf_size = 8

// A deletion only reaches what was sent before it. For what's saved, that goes by batch. For a
// line of the deletions' own batch, it goes by how many of them are above that line.
pub type Sent = in_batch(BatchNumber) | below_deletions(count: Size)

// A deletion, and its position in the list that the index was made from.
data Member { deletion: Deletion, position: Size }

fn Member.joined(self, other: Member) -> Member {
  Member { deletion: @deletion.joined(other.deletion), position: max(@position, other.position) }
}

// A tree is for one sensor, or for all, so a question about times needn't name one.
type Question =
  | covers(read Deletion)
  | overlaps(Period)
  | reaches(at: Time, sent: Sent)
  | takes(at: Time, value: u64, sent: Sent)

fn Member.reaches(self, at: Time, sent: Sent) -> Bool {
  @deletion.period.has(at) and match sent {
    :in_batch(batch) => @deletion.batch > batch
    :below_deletions(count) => @position >= count
  }
}

fn Member.answers(self, question: Question) -> Bool {
  match question {
    :covers(other) => @deletion.covers(other)
    :overlaps(period) => @deletion.period.overlaps(period)
    :reaches(at, sent) => @reaches(at, sent)
    :takes(at, value, sent) => @reaches(at, sent) and @deletion.selects(at, value)
  }
}

type Tree {
  bound: Member,
  leaves: List<Member> = [],
  branches: List<Tree> = [],
  members: ProofOnly<List<Member>>,
}
  claim every each in @members {
    @bound.deletion.covers(each.deletion) and @bound.position >= each.position
  }
  claim every each: Member {
    @members.has(each)
      == (@leaves.has(each) or any branch in @branches { branch.members.has(each) })
  }

// allow(deep-input): each level halves the members, so there are fewer than 64.
fn Tree.new(members: [Member]) -> Tree {
  require members.size > 0
  claim result.members == members

  if members.size > leaf_size {
    half = members.size / 2
    (early, late) = (Tree.new(members[..half]), Tree.new(members[half..]))
    return Tree {
      bound: early.bound.joined(late.bound),
      branches: [early, late],
      members: proof_only(members),
    }
  }

  var bound = copy members[0]
  for each in members { bound = bound.joined(each) }

  Tree { bound, leaves: copy members, members: proof_only(members) }
}

fn Tree.has(self, question: Question) -> Bool {
  claim result == any each in @members { each.answers(question) }

  if not @bound.answers(question) { return false }
  for branch in @branches {
    if branch.has(question) { return true }
  }

  @leaves.any(each => each.answers(question))
}

// A bound over different sensors or selections would rule little out, so each has its own tree.
type Shape = plain | above | below | at
data Group { sensor: Text?, shape: Shape }

fn group_of(deletion: Deletion) -> Group {
  shape = match deletion.selection {
    none => Shape.plain
    some(:above(_)) => :above
    some(:below(_)) => :below
    some(:at(_)) => :at
  }

  Group { sensor: deletion.sensor, shape }
}

// This is cheap to copy.
pub type DeletionIndex {
  trees: Frozen<Map<Group, Frozen<Tree>>>,
  members: ProofOnly<List<Member>>,
  pub readonly all: ProofOnly<List<Deletion>>,
}
  claim are_numbered(@members, @all)
  claim every group, tree in @trees.value {
    every each in tree.members { @members.has(each) and group_of(each.deletion) == group }
  }
  claim every each in @members {
    @trees.get(group_of(each.deletion)) is some(tree) and tree.members.has(each)
  }

spec fn are_numbered(members: [Member], deletions: [Deletion]) -> Bool {
  members.size == deletions.size and every i in 0..members.size {
    members[i].deletion == deletions[i] and members[i].position == i
  }
}

pub fn DeletionIndex.new(deletions: [Deletion]) -> DeletionIndex {
  claim result.all == deletions

  var groups = Map<Group, List<Member>>()
  spec var members = List<Member>()
  for position, deletion in deletions {
    invariant are_numbered(members, deletions[..position])
    invariant every group, alike in groups {
      every each in alike { members.has(each) and group_of(each.deletion) == group }
    }

    invariant every each in members {
      groups.get(group_of(each.deletion)) is some(alike) and alike.has(each)
    }

    member = Member { deletion, position }
    spec members += [member]
    groups.get_or_insert(group_of(deletion), []).push(member)
  }

  var trees = Map<Group, Frozen<Tree>>()
  for group, alike in groups {
    invariant every built, tree in trees {
      every each in tree.members { members.has(each) and group_of(each.deletion) == built }
    }

    invariant every each in members {
      _rest.has(group_of(each.deletion))
        or (trees.get(group_of(each.deletion)) is some(tree) and tree.members.has(each))
    }

    trees[group] = Frozen.of(Tree.new(alike.sorted_by(each => each.deletion.period.first)))
  }

  DeletionIndex {
    trees: Frozen.of(trees),
    members: proof_only(members),
    all: proof_only(deletions),
  }
}

// Returns the trees of these shapes that have the sensor's deletions, or those for every sensor.
fn DeletionIndex.trees_for(self, sensor: Text?, shapes: [Shape]) -> List<Frozen<Tree>> {
  claim every each: Member {
    is_in(each, result)
      == (@members.has(each)
        and (each.deletion.sensor is none or each.deletion.sensor == sensor)
        and shapes.has(group_of(each.deletion).shape))
  }

  if @trees.is_empty() { return [] }
  var found = List<Frozen<Tree>>()
  for shape in shapes {
    if @trees.get(Group { sensor, shape }) is some(tree) { found.push(tree) }
    if @trees.get(Group { sensor: none, shape }) is some(tree) { found.push(tree) }
  }

  found
}

spec fn is_in(member: Member, trees: [Frozen<Tree>]) -> Bool {
  any tree in trees { tree.members.has(member) }
}

// Whether one of the deletions does all that this one does.
pub fn DeletionIndex.covers(self, deletion: Deletion) -> Bool {
  claim result == is_covered(deletion, @all)

  @trees_for(deletion.sensor, Shape.all).any(tree => tree.has(:covers(deletion)))
}

// Returns the part of the index that's needed to ask about the sensor's times in the period.
pub fn DeletionIndex.near(self, sensor: Str, period: Period) -> Nearby {
  claim result.all == @all and result.sensor == sensor and result.period == period

  Nearby {
    plain: @trees_for(sensor, [:plain]).filter(tree => tree.has(:overlaps(period))),
    selective: @trees_for(sensor, [:above, :below, :at])
      .filter(tree => tree.has(:overlaps(period))),
    members: @members,
    sensor,
    period: proof_only(period),
    all: @all,
  }
}

// The deletions that could do anything to one sensor's readings in one period.
pub type Nearby {
  plain: List<Frozen<Tree>>,
  selective: List<Frozen<Tree>>,
  members: ProofOnly<List<Member>>,
  pub readonly sensor: Str,
  pub readonly period: ProofOnly<Period>,
  pub readonly all: ProofOnly<List<Deletion>>,
}
  claim are_numbered(@members, @all)
  claim every each: Member {
    is_wanted = @members.has(each) and each.deletion.applies_to(@sensor)
    (if is_in(each, @plain) { is_wanted and each.deletion.selection is none })
      and (if is_in(each, @selective) { is_wanted and each.deletion.selection is not none })
      and if is_wanted and each.deletion.period.overlaps(@period) {
        is_in(each, @plain) or is_in(each, @selective)
      }
  }

// The deletion at this position is for the sensor and the time, and came after what was sent.
pub spec fn Nearby.is_reached(self, position: Int, at: Time, sent: Sent) -> Bool {
  @all.get(position) is some(deletion)
    and deletion.applies_to(@sensor)
    and deletion.period.has(at)
    and match sent {
      :in_batch(batch) => deletion.batch > batch
      :below_deletions(count) => position >= count
    }
}

pub fn Nearby.is_empty(self) -> Bool {
  claim if result {
    every each in @all {
      not (each.applies_to(@sensor) and each.period.overlaps(@period))
    }
  }

  @plain.is_empty() and @selective.is_empty()
}

// Whether a later deletion takes whatever was sent for this time.
pub fn Nearby.hides(self, at: Time, sent: Sent) -> Bool {
  claim if @period.has(at) {
    result == any i in 0..@all.size { @is_reached(i, at, sent) and @all[i].selection is none }
  }

  @plain.any(tree => tree.has(:reaches(at, sent)))
}

// Whether a later deletion's selection has this value at this time.
fn Nearby.blanks(self, at: Time, value: u64, sent: Sent) -> Bool {
  claim if @period.has(at) {
    result == any i in 0..@all.size {
      @is_reached(i, at, sent) and @all[i].selection is not none and @all[i].selects(at, value)
    }
  }

  @selective.any(tree => tree.has(:takes(at, value, sent)))
}

// Returns what the later deletions leave of a reading: nothing, a blank or itself.
pub fn Nearby.leaves(self, reading: Reading, sent: Sent) -> Reading? {
  if @hides(reading.time, sent) { return none }
  if @blanks(reading.time, reading.value, sent) { reading.blank() } else { reading }
}
