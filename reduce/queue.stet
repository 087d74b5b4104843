// The moves that might be made next, with the least displacement first.

import ../geometry/collapse { Displacement, Placement }
import ../geometry/polygon { Position }

pub data Move { at: Position, placement: Placement, displacement: Displacement, version: Int }

pub type Queue {
  ready: Heap<Move> = Heap(),
  // Moves that were refused, under the edge that's in their way.
  waiting: Map<Position, List<Move>> = Map(),
  // A move is withdrawn by raising its position's version, and dropped when it comes up.
  versions: Map<Position, Int> = Map(),
}
  claim is_heap(@ready.items(), comes_first)
  claim every move in @ready.items() { was_offered(@versions, move) }
  claim every _, moves in @waiting {
    every move in moves { was_offered(@versions, move) }
  }

spec fn was_offered(versions: Map<Position, Int>, move: Move) -> Bool {
  versions.get(move.at) is some(latest) and move.version <= latest
}

// Whether a move hasn't been withdrawn, and is one that `pop` can return.
pub spec fn Queue.is_ready(self, move: Move) -> Bool {
  @versions.get(move.at) == move.version and @ready.items().has(move)
}

// Whether a move hasn't been withdrawn, and is set aside under this edge.
pub spec fn Queue.is_waiting(self, obstacle: Position, move: Move) -> Bool {
  @versions.get(move.at) == move.version
    and @waiting.get(obstacle) is some(moves)
    and moves.has(move)
}

// Whether there's a move like this, either ready or set aside.
pub spec fn Queue.holds(self, at: Position, placement: Placement) -> Bool {
  any move: Move { move.at == at and move.placement == placement and @has(move) }
}

pub spec fn Queue.has(self, move: Move) -> Bool {
  @is_ready(move) or any obstacle: Position { @is_waiting(obstacle, move) }
}

pub spec fn Queue.is_current(self, move: Move) -> Bool { @versions.get(move.at) == move.version }

pub spec fn Queue.waits_like(self, other: Queue) -> Bool {
  every obstacle: Position {
    every move: Move {
      @is_waiting(obstacle, move) == other.is_waiting(obstacle, move)
    }
  }
}

pub fn Queue.new() -> Queue {
  claim every move: Move { not result.is_ready(move) }
  claim every obstacle: Position {
    every move: Move { not result.is_waiting(obstacle, move) }
  }

  Queue {}
}

pub fn Queue.offer(edit self, at: Position, placement: Placement, take displacement: Displacement) {
  spec offered = Move {
    at,
    placement,
    displacement: old displacement,
    version: (old @versions).get(at) else 0,
  }

  claim every move: Move {
    @is_ready(move) == ((old self).is_ready(move) or move == offered)
  }

  claim any move: Move { @is_ready(move) and move == offered }
  claim @waits_like(old self)

  version = @versions.get_or_insert(at, 0)
  proof is_an_order(@ready.items() + [offered])
  @ready.push(Move { at, placement, displacement, version }, comes_first)
  prove @is_ready(offered)
}

// Withdraws all the moves that have been offered at a position.
pub fn Queue.withdraw(edit self, at: Position) {
  claim every move: Move {
    @is_ready(move) == ((old self).is_ready(move) and move.at != at)
  }

  claim every obstacle: Position {
    every move: Move {
      @is_waiting(obstacle, move) == ((old self).is_waiting(obstacle, move) and move.at != at)
    }
  }

  @versions.get_or_insert(at, 0) += 1
}

pub fn Queue.pop(edit self) -> Move? {
  claim every move: Move {
    if (old self).is_ready(move) {
      result is some(first) and not precedes(move, first) and (move == first or @is_ready(move))
    } else {
      result != move and not @is_ready(move)
    }
  }

  claim if result is some(first) { (old self).is_ready(first) and @is_current(first) }
  claim @waits_like(old self)

  loop {
    invariant is_heap(@ready.items(), comes_first)
    invariant every move in @ready.items() { (old @ready).items().has(move) }
    invariant every move in (old @ready).items() {
      @versions.get(move.at) != move.version or @ready.items().has(move)
    }

    proof is_an_order(@ready.items())
    move = @ready.pop(comes_first) else return none
    if @versions.get(move.at) == move.version { return move }
  }
}

// Sets a move aside until `wake` is called for its obstacle.
pub fn Queue.wait_for(edit self, obstacle: Position, take move: Move) {
  proved require @is_current(move)
  claim every each: Move { @is_ready(each) == (old self).is_ready(each) }
  claim every edge: Position {
    every each: Move {
      @is_waiting(edge, each)
        == ((old self).is_waiting(edge, each) or (edge == obstacle and each == move))
    }
  }

  @waiting.get_or_insert(obstacle, []).push(move)
}

pub fn Queue.wake(edit self, obstacle: Position) {
  claim every move: Move {
    @is_ready(move) == ((old self).is_ready(move) or (old self).is_waiting(obstacle, move))
  }

  claim every edge: Position {
    every move: Move {
      @is_waiting(edge, move) == ((old self).is_waiting(edge, move) and edge != obstacle)
    }
  }

  moves = @waiting.swap_remove(obstacle) else return
  spec woken = moves
  for done, move in take moves {
    invariant is_heap(@ready.items(), comes_first)
    invariant every each: Move {
      @ready.items().has(each) == ((old @ready).items().has(each) or woken[..done].has(each))
    }

    proof is_an_order(@ready.items() + [move])
    @ready.push(move, comes_first)
  }
}

fn comes_first(a: Move, b: Move) -> Bool {
  claim never panics except ["deep recursion"]
  claim terminates
  claim result == precedes(a, b)

  order = a.displacement.compare(b.displacement)
  if order != 0 { return order < 0 }
  (a.at.ring, a.at.vertex, Int(a.placement)) < (b.at.ring, b.at.vertex, Int(b.placement))
}

pub spec fn precedes(a: Move, b: Move) -> Bool {
  (first, second) = (a.displacement.value(), b.displacement.value())
  if not first.equals(second) { return first.is_below(second) }
  if a.at.ring != b.at.ring { return a.at.ring < b.at.ring }
  if a.at.vertex != b.at.vertex { return a.at.vertex < b.at.vertex }
  Int(a.placement) < Int(b.placement)
}

proof fn is_an_order(moves: [Move]) { claim is_strict_weak_order(moves, comes_first) }
