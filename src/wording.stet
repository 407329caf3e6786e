// What all the text on the screen shares: its styles, and how it names ships.
import extra/tui { Color, Style }
import ./freighter { Freighter }

pub const faint = Style { color: Color.numbered(245) }
pub const strong = Style { bold: true }

pub const good_news = Style { color: :green, bold: true }
pub const caution = Style { color: :yellow, bold: true }
pub const danger = Style { color: Color.numbered(203), bold: true }

// Starts a sentence about these ships, as in "Aurora is" or "A, C are".
pub fn subject(ships: [Freighter]) -> Text {
  if ships is [ship] {
    "{ship.name} is"
  } else {
    "{ships.map(ship => ship.letter()).join(", ")} are"
  }
}
