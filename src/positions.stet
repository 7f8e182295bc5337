// How high boxes and hatch covers are, compared with one another.
//
// A cover lies between the hold and the deck. Boxes can stand in every tier of both, so no tier is
// free to stand for the cover. In the hold's top tier it would be level with a box that's really
// under it, and would miss what that box pins down. So covers have a level of their own.
import ./slots { Footprint, Slot, TwoDigits }

// A slot in a lower tier is in the hold.
const first_deck_tier = 70

pub fn is_on_deck(slot: Slot) -> Bool { slot.tier >= first_deck_tier }

pub type Level = tier(TwoDigits) | covers

// It counts half tiers, so that the covers fit between two.
pub fn Level.height(self) -> Int {
  match self {
    :tier(tier) => 2 * tier
    :covers => 2 * first_deck_tier - 1
  }
}

// Where a box stands, or where one row of a cover lies.
pub data Position { footprint: Footprint, level: Level }

// src/rules.stet uses this too, so the claim pins it down.
pub fn of_box(slot: Slot) -> Position {
  claim result.footprint == Footprint { bay: slot.bay, row: slot.row }
  claim result.level == :tier(slot.tier)

  Position { footprint: slot.footprint(), level: :tier(slot.tier) }
}

pub fn of_cover(footprint: Footprint) -> Position { Position { footprint, level: :covers } }

pub fn Position.height(self) -> Int { @level.height() }

// Whether the other is no higher than this one, and sticks out at neither end of it.
pub fn Position.shades(self, other: Position) -> Bool {
  other.height() <= @height() and @footprint.contains(other.footprint)
}
