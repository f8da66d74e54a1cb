// Finds a longest common subsequence, by Hirschberg's method. `diff.items` won't do, since it
// settles for a shorter one after 500 changes.

// Returns its positions in both lists, in order. Each symbol is less than `symbol_count`.
pub fn longest_common(left: [Size], right: [Size], symbol_count: Size) -> List<(Size, Size)> {
  var finder = Finder { masks: List.filled(symbol_count, u64(0)) }
  finder.align(left, right, 0, 0)
  finder.pairs.sorted()
}

// `masks` is room to work in, with a zero for each symbol.
data Finder { masks: List<u64>, pairs: List<(Size, Size)> = [] }

// `left` and `right` begin at these positions in the whole lists.
fn Finder.align(edit self, left: [Size], right: [Size], left_at: Size, right_at: Size) {
  var start = 0, left_end = left.size, right_end = right.size
  while start < min(left_end, right_end) and left[start] == right[start] {
    @pairs.push((left_at + start, right_at + start))
    start += 1
  }

  while start < min(left_end, right_end) and left[left_end - 1] == right[right_end - 1] {
    (left_end, right_end) = (left_end - 1, right_end - 1)
    @pairs.push((left_at + left_end, right_at + right_end))
  }

  @divide(left[start..left_end], right[start..right_end], left_at + start, right_at + start)
}

fn Finder.divide(edit self, left: [Size], right: [Size], left_at: Size, right_at: Size) {
  if left.is_empty() or right.is_empty() { return }
  if left is [only] {
    if right.find(only) is some(at) { @pairs.push((left_at, right_at + at)) }
    return
  }

  half = left.size / 2
  before = @lengths(left[..half], right)
  after = @lengths(left[half..].reversed(), right.reversed())

  // Of the best cuts, the one that's most nearly level leaves equal symbols in their places.
  ranks =
    List.filled_by(right.size + 1, at => (before[at] + after[right.size - at], -(at - half).abs()))
  cut = ranks.find_max_by(rank => rank) else panic("there's always a cut")
  @align(left[..half], right[..cut], left_at, right_at)
  @align(left[half..], right[cut..], left_at + half, right_at + cut)
}

// A word's last bit is left for the carry.
const word_bits = 63
const full_word: u64 = 0x7fff_ffff_ffff_ffff

// For each prefix of `right`, returns the length of its longest common subsequence with `left`.
// This is the usual table, a word of columns at a time: a bit of `flat` is set where a row doesn't
// rise.
fn Finder.lengths(edit self, left: [Size], right: [Size]) -> List<Int> {
  var lengths: List<Int> = [0], carries = List.filled(left.size, u64(0))
  for columns in right.chunks(word_bits) {
    for bit, symbol in columns { @masks[symbol] |= u64(1) << bit }

    var flat = full_word
    for row, symbol in left {
      mask = @masks[symbol]
      sum = flat + (flat & mask) + carries[row]
      carries[row] = sum >> word_bits
      flat = (sum & full_word) | (flat & ~mask)
    }

    for bit, symbol in columns {
      @masks[symbol] = 0
      lengths.push(lengths[lengths.size - 1] + 1 - Int((flat >> bit) & 1))
    }
  }

  lengths
}
