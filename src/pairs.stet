// Which entries of a working block are paired with which of a broken one.

// Each list has, for every entry of one block, its partner's position in the other.
pub type Pairs { pub readonly in_broken: List<Size?>, pub readonly in_working: List<Size?> }
  // Partners are each other's, so no entry stands for two of the other file's.
  claim every at, found in @in_broken {
    if found is some(partner) { partner < @in_working.size and @in_working[partner] == at }
  }
  claim every at, found in @in_working {
    if found is some(partner) { partner < @in_broken.size and @in_broken[partner] == at }
  }

pub fn Pairs.new(working_count: Size, broken_count: Size) -> Pairs {
  Pairs { in_broken: List.filled(working_count, none), in_working: List.filled(broken_count, none) }
}

pub fn Pairs.pair(edit self, working: Size, broken: Size) {
  require @in_broken[working] is none and @in_working[broken] is none

  (@in_broken[working], @in_working[broken]) = (broken, working)
}

// Pairs off, in order, the entries that have no partner yet and have equal keys. An entry whose key
// is none is left out.
pub fn Pairs.pair_off<K: Key + Copy>(
  edit self,
  working_key: fn(Size) -> K?,
  broken_key: fn(Size) -> K?,
) {
  // A later rule never undoes an earlier one's pairs.
  claim every at, found in old @in_broken { found is none or @in_broken[at] == found }

  var unpaired = Map<K, List<Size>>()
  for at in reverse 0..@in_working.size {
    if @in_working[at] is none and broken_key(at) is some(key) {
      unpaired.get_or_insert(key, []).push(at)
    }
  }

  for at in 0..@in_broken.size {
    if @in_broken[at] is not none { continue }
    key = working_key(at) else continue
    edit candidates = unpaired.get(key) else continue
    if candidates.pop() is some(partner) { @pair(at, partner) }
  }
}
