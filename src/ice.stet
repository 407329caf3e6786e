// The kinds of surface that a ship can meet. The chart draws a cell by its Surface, and ships
// consult nothing else, so two cells that look alike behave alike.

pub table Surface | title: Str | is_open: Bool | is_solid_ice: Bool {
  water           | "water"    | true          | false
  slush           | "slush"    | true          | false
  skin            | "closing"  | true          | false
  thin            | "thin"     | false         | true
  pack            | "pack"     | false         | true
  floe            | "floe"     | false         | true
  old_floe        | "old floe" | false         | true
  land            | "land"     | false         | false
}

// Of the sheet of ice that forms in place, in tenths of a millimeter.
pub type Thickness = Int where 0 <= it <= 10_000

pub const slush_from = 500
pub const skin_from = 1_800
pub const thin_from = 3_000
pub const pack_from = 6_000

pub fn sheet_surface(thickness: Thickness) -> Surface {
  if thickness < slush_from { return :water }
  if thickness < skin_from { return :slush }
  if thickness < thin_from { return :skin }
  if thickness < pack_from { :thin } else { :pack }
}

test sheet_surface {
  0     => :water
  500   => :slush
  2_999 => :skin
  3_000 => :thin
  6_000 => :pack
}
