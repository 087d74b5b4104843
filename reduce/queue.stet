// The moves that might be made next, with the least displacement first.

import ../geometry/collapse { Displacement, Placement }
import ../geometry/polygon { Position }

pub data Move { at: Position, placement: Placement, displacement: Displacement, version: Int }

pub type Queue {
  ready: Heap<Move> = Heap(),
  // Moves that were refused, under the edge that's in their way.
  waiting: Map<Position, List<Move>> = Map(),
  // A move is withdrawn by raising its position's version, and dropped when it comes up.
  versions: Map<Position, Int> = Map(),
}

pub fn Queue.new() -> Queue { Queue {} }

pub fn Queue.offer(edit self, at: Position, placement: Placement, take displacement: Displacement) {
  version = @versions.get_or_insert(at, 0)
  @ready.push(Move { at, placement, displacement, version }, comes_first)
}

// Withdraws all the moves that have been offered at a position.
pub fn Queue.withdraw(edit self, at: Position) { @versions.increment(at) }

pub fn Queue.pop(edit self) -> Move? {
  while @ready.pop(comes_first) is some(move) {
    if @versions.get(move.at) == move.version { return move }
  }

  none
}

// Sets a move aside until `wake` is called for its obstacle.
pub fn Queue.wait_for(edit self, obstacle: Position, take move: Move) {
  @waiting.get_or_insert(obstacle, []).push(move)
}

pub fn Queue.wake(edit self, obstacle: Position) {
  moves = @waiting.swap_remove(obstacle) else return
  for move in take moves { @ready.push(move, comes_first) }
}

fn comes_first(a: Move, b: Move) -> Bool {
  order = a.displacement.compare(b.displacement)
  if order != 0 { return order < 0 }
  (a.at.ring, a.at.vertex, Int(a.placement)) < (b.at.ring, b.at.vertex, Int(b.placement))
}
