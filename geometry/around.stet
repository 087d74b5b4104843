// Steps from one vertex of a ring to the next, where the last is followed by the first.
//
// The claims have words of their own for this, `before` and `after`, so that a slip here can't
// change what they say.

import ./area { after, before }

pub fn preceding(at: Size, size: Size) -> Size {
  require at < size
  claim result == before(at, size)

  if at == 0 { size - 1 } else { at - 1 }
}

pub fn following(at: Size, size: Size) -> Size {
  require at < size
  claim result == after(at, size)

  if at + 1 == size { 0 } else { at + 1 }
}
