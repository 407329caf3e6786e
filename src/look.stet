// How each surface looks. Thicker ice is both brighter and denser, so the chart can be read
// without color too.
import extra/tui { Color, Run, Style }
import ./compass { Compass }
import ./freighter { Freighter }
import ./grid { Cell }
import ./ice { Surface }
import ./sea { Sea }

// A cell is two columns wide, which makes it about square.
pub data Look { glyphs: Str, style: Style }

pub fn Look.run(self) -> Run { Run { text: @glyphs, style: @style } }

// Stands for a surface where there's only room for one column.
pub fn Look.sign(self) -> Text { "{@glyphs.char_list()[0]}" }

pub fn ink(color: u8, background: u8) -> Style {
  Style { color: Color.numbered(color), background: Color.numbered(background) }
}

pub const breaker = Style { ..ink(231, 160), bold: true }
pub const alarm = Style { ..ink(231, 124), bold: true }
pub const harbor = Style { ..ink(16, 77), bold: true }
const sailing = Style { ..ink(16, 220), bold: true }
const calling = Style { ..ink(16, 208), bold: true }
const beset = Style { ..ink(231, 198), bold: true }
pub const course_color = Color.numbered(196)
const mark_color = Color.numbered(226)

// A ship that's calling for help flashes her lamp.
pub fn of_freighter(ship: Freighter, is_lamp_lit: Bool) -> Style {
  match ship.activity {
    :under_way | :waiting | :behind(_) => sailing
    :calling => Style { ..calling, reverse: is_lamp_lit }
    :beset(_) => Style { ..beset, reverse: is_lamp_lit }
    :delivered => harbor
    :crushed => ink(16, 242)
  }
}

// The ice is inked in grays, since a terminal with 16 colors would turn blues into the water's.
pub table of_surface(surface: Surface) -> Look {
  :water    => Look { glyphs: "  ", style: ink(25, 17) }
  :slush    => Look { glyphs: "· ", style: ink(74, 18) }
  :skin     => Look { glyphs: "::", style: ink(123, 25) }
  :thin     => Look { glyphs: "░░", style: ink(250, 60) }
  :pack     => Look { glyphs: "▒▒", style: ink(251, 67) }
  :floe     => Look { glyphs: "▓▓", style: ink(253, 111) }
  :old_floe => Look { glyphs: "██", style: ink(231, 231) }
  :land     => Look { glyphs: "^^", style: ink(64, 236) }
}

// Water that never freezes has ripples, which tell it from a fresh wake.
pub const pool = Look { glyphs: "~ ", style: ink(25, 17) }

pub fn of_cell(sea: Sea, cell: Cell) -> Look {
  // A cell looks like the surface that the ships meet there, and has ripples only if it can't
  // freeze.
  claim result == of_surface(sea.surface(cell))
    or result == pool and sea.surface(cell) is :water and sea.ground(cell) is not :freezing(_)

  surface = sea.surface(cell)
  if surface is :water and sea.ground(cell) is not :freezing(_) {
    pool
  } else {
    of_surface(surface)
  }
}

// The arrows are double, since a single one belongs to a ship.
table mark_arrow(toward: Compass) -> Str {
  :north      => "⇑"
  :north_east => "⇗"
  :east       => "⇒"
  :south_east => "⇘"
  :south      => "⇓"
  :south_west => "⇙"
  :west       => "⇐"
  :north_west => "⇖"
}

// The mark on water that a floe is about to take. It's only the right half of a cell, so the left
// still shows the surface.
pub fn of_mark(toward: Compass, water: Look) -> Look {
  Look { glyphs: mark_arrow(toward), style: Style { ..water.style, color: mark_color } }
}

test "no two surfaces look alike, with or without color" {
  (a, b) = (each(Surface.all), each(Surface.all))
  expect (of_surface(a).glyphs == of_surface(b).glyphs) == (a == b)
  expect (of_surface(a).style == of_surface(b).style) == (a == b)
}

test "with only 16 colors, the ice's texture still shows against its background" {
  Look { glyphs: text, style } = of_surface(each(Surface.slush, :skin, :thin, :pack, :floe))
  blank = Style { ..style, color: style.background }
  expect tui.format_runs([Run { text, style }], :ansi16)
    != tui.format_runs([Run { text, style: blank }], :ansi16)
}
