// Which differences are inseparable. A difference is known by its position in the comparison.

// For each difference, true if it takes the broken configuration's side.
pub type Changes = List<Bool>

// Each difference is in one group, which is known by its leader: the first difference in it.
pub type Groups { pub readonly leaders: List<Size> }
  claim every at, leader in @leaders { leader <= at and @leaders[leader] == leader }

// Every difference starts in a group by itself.
pub fn Groups.new(difference_count: Size) -> Groups {
  claim result.leaders.size == difference_count
  claim every at, leader in result.leaders { leader == at }

  Groups { leaders: List.filled_by(difference_count, at => at) }
}

// Starts with each of these sets tied. Sets that overlap are in one group.
pub fn Groups.tying(difference_count: Size, ties: [List<Size>]) -> Groups {
  claim result.leaders.size == difference_count
  claim every members in ties { result.ties_all(members) }

  var tied = Groups.new(difference_count)
  for members in ties { tied.tie(members) }
  tied
}

// Returns none unless each leader leads itself, and comes first in its group.
pub fn Groups.of_leaders(leaders: [Size]) -> Groups? {
  claim if result is some(restored) { restored.leaders == leaders }
  claim (result is not none)
    == every at, leader in leaders { leader <= at and leaders[leader] == leader }

  is_valid = every at, leader in leaders { leader <= at and leaders[leader] == leader }
  if is_valid { Groups { leaders } } else { none }
}

pub fn Groups.difference_count(self) -> Size { @leaders.size }

pub spec fn Groups.are_tied(self, a: Int, b: Int) -> Bool {
  0 <= a < @leaders.size and 0 <= b < @leaders.size and @leaders[a] == @leaders[b]
}

// Says that whatever is tied in `other` is tied here too.
pub spec fn Groups.includes(self, other: Groups) -> Bool {
  @leaders.size == other.leaders.size and every a in 0..@leaders.size {
    every b in 0..@leaders.size { not other.are_tied(a, b) or @are_tied(a, b) }
  }
}

pub spec fn Groups.ties_all(self, members: [Size]) -> Bool {
  every a in members {
    every b in members { @are_tied(a, b) }
  }
}

spec fn Groups.is_tied_to_any(self, at: Int, members: [Size]) -> Bool {
  any member in members { @are_tied(at, member) }
}

// Joins the groups of all these differences.
pub fn Groups.tie(edit self, members: [Size]) {
  require every member in members { member < @leaders.size }

  claim @ties_all(members) and @includes(old self)

  // All that was tied to any of them is in that group, and nothing else has changed.
  claim every x in 0..@leaders.size {
    every y in 0..@leaders.size {
      @are_tied(x, y)
        == ((old self).are_tied(x, y)
          or ((old self).is_tied_to_any(x, members) and (old self).is_tied_to_any(y, members)))
    }
  }

  var is_joined = List.filled(@leaders.size, false)
  for done, member in members {
    // The leaders of the members so far are marked, and nothing else is.
    invariant every at in 0..@leaders.size {
      is_joined[at] == any earlier in members[..done] { @leaders[earlier] == at }
    }

    is_joined[@leaders[member]] = true
  }

  first = is_joined.find(true) else return
  @leaders = @leaders.map(leader => if is_joined[leader] { first } else { leader })
}

// Breaks up the group that this difference is in.
pub fn Groups.separate(edit self, member: Size) {
  require member < @leaders.size

  claim @leaders.size == old @leaders.size
  claim every x in 0..@leaders.size {
    every y in 0..@leaders.size {
      @are_tied(x, y)
        == (x == y or ((old self).are_tied(x, y) and not (old self).are_tied(x, member)))
    }
  }

  dropped = @leaders[member]
  @leaders =
    List.filled_by(@leaders.size, at => if @leaders[at] == dropped { at } else { @leaders[at] })
}

pub fn Groups.members(self, leader: Size) -> List<Size> {
  positions(@leaders.map(each_leader => each_leader == leader))
}

// Returns the leaders of the groups that these changes are made of, in order.
pub fn Groups.leaders_in(self, changes: [Bool]) -> List<Size> {
  require changes.size == @leaders.size

  claim every leader in result {
    leader < changes.size and changes[leader] and @leaders[leader] == leader
  }

  claim every at in 0..changes.size {
    if changes[at] and @leaders[at] == at { result.has(at) }
  }

  positions(changes).filter(at => @leaders[at] == at)
}

pub spec fn Groups.keeps_together(self, changes: [Bool]) -> Bool {
  changes.size == @leaders.size and every a in 0..changes.size {
    every b in 0..changes.size { not @are_tied(a, b) or changes[a] == changes[b] }
  }
}

// Returns true if each group is wholly in these changes, or wholly out of them.
pub fn Groups.allows(self, changes: [Bool]) -> Bool {
  claim result == @keeps_together(changes)

  changes.size == @leaders.size and every at, leader in @leaders { changes[at] == changes[leader] }
}

// Returns the positions of the differences that are changed.
pub fn positions(changes: [Bool]) -> List<Size> {
  claim every at in result { at < changes.size and changes[at] }
  claim every at in 0..changes.size {
    if changes[at] { result.has(at) }
  }

  var found = List<Size>()
  for at, is_changed in changes {
    if is_changed { found.push(at) }
  }

  found
}

pub fn count_changes(changes: [Bool]) -> Size { changes.count(is_changed => is_changed) }
