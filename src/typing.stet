// Tells an answer or an undo from a held key, or from typing that's meant for another window.

// Such keys come within this time of each other, and no test by hand is as quick.
const pause = 700ms

pub type Typing {
  // When a key last typed a character.
  last: MonotonicTime? = none,
  // The last key that was ignored, until a character is typed after a pause.
  pub readonly ignored: Char? = none,
}

pub fn Typing.new() -> Typing { Typing {} }

// Notes a key that typed this character, and returns false if it has to be ignored.
pub fn Typing.admit(edit self, key: Char, now: MonotonicTime) -> Bool {
  claim result
    == not (key is 'w' | 'f' | 'c' | 'u' and (old @last) is some(last) and now - last < 700ms)
  claim @last == now and (result or @ignored == key)

  is_soon = @last is some(last) and now - last < pause
  @last = now
  if not is_soon { @ignored = none }
  if not is_soon or key is not 'w' | 'f' | 'c' | 'u' { return true }
  @ignored = key
  false
}

// Keys queue up while the program is busy, as it is with a slow disk, so that time isn't a pause.
pub fn Typing.discount(edit self, busy: Duration) {
  if @last is some(last) { @last = last + busy }
}
