// The changes that are waiting, and why.
import ./squares { Square, Squares }

// Why a change is postponed. If several apply, it's the first of them.
pub type Reason = in_reach | in_sight | on_last_route

// The pending squares, each in the set for its reason.
pub data Postponed {
  in_reach: Squares = Squares {},
  in_sight: Squares = Squares {},
  on_last_route: Squares = Squares {},
}

pub fn Postponed.all(self) -> Squares {
  claim every at: Square { result.has(at) == (@reason(at) is not none) }

  @in_reach.union(@in_sight).union(@on_last_route)
}

pub fn Postponed.reason(self, square: Square) -> Reason? {
  claim (result is some(:in_reach)) == @in_reach.has(square)
  claim (result is some(:in_sight)) == (@in_sight.has(square) and not @in_reach.has(square))
  claim if result is some(:on_last_route) { @on_last_route.has(square) }

  if @in_reach.has(square) { return :in_reach }
  if @in_sight.has(square) { return :in_sight }
  if @on_last_route.has(square) { :on_last_route } else { none }
}
