// Where a boat comes in the order of a race, whether she was seen to finish or is placed by hand.
import ./logs { SightingId }

// A `crossing` is the sighting of a finish, and an earlier sighting has a lower id. `line` is the
// position of her `finished` line among those below the start.
pub type Rank =
  | first(line: Size)  // She's placed by hand, ahead of every crossing.
  | finisher(crossing: SightingId)
  | after(crossing: SightingId, line: Size)  // She's placed by hand, just behind this crossing.

// Keys compare field by field, with false before true. So the boats that are `first` lead, and then
// comes each crossing, with the boats that follow it in the order of their lines.
pub data SortKey { has_crossing: Bool, crossing: SightingId = 0, is_by_hand: Bool, line: Size = 0 }

SortKey is Ordered

pub fn Rank.sort_key(self) -> SortKey {
  match self {
    :first(line) => SortKey { has_crossing: false, is_by_hand: true, line }
    :finisher(crossing) => SortKey { has_crossing: true, crossing, is_by_hand: false }
    :after(crossing, line) => SortKey { has_crossing: true, crossing, is_by_hand: true, line }
  }
}

pub fn Rank.is_ahead_of(self, other: Rank) -> Bool { @sort_key() < other.sort_key() }

// Moves a boat that's placed by hand to just behind this crossing, unless she's behind it already.
pub fn Rank.moved_behind(self, crossing: SightingId) -> Rank {
  match self {
    :first(line) => :after(crossing, line)
    :finisher(_) => self
    :after(leader, line) => :after(max(leader, crossing), line)
  }
}

test "ranks go by crossing, and then by line" {
  order: List<Rank> = [
    :first(0),
    :first(4),
    :finisher(0),
    :after(0, 1),
    :after(0, 3),
    :finisher(1),
    :after(7, 2),
  ]
  (one, other) = (each(0..order.size), each(0..order.size))
  expect order[one].is_ahead_of(order[other]) == (one < other)
}

expect Rank.first(2).moved_behind(0) == :after(0, 2)
expect Rank.after(5, 2).moved_behind(7) == :after(7, 2)
expect Rank.after(5, 2).moved_behind(3) == :after(5, 2)
