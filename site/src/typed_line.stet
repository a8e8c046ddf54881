// One player's line of a sheet, as it's being typed.
import ../../share/scoring { Entry, Fault, Line }

pub data TypedLine { points: Text = "", won: Text = "", lost: Text = "" }

pub fn TypedLine.to_line(self, player_id: Text) -> Line fails Fault {
  points = whole_number(@points) else fail Fault.bad_points
  won = whole_number(@won) else fail Fault.bad_won
  lost = whole_number(@lost) else fail Fault.bad_lost
  Entry { player_id, points, won, lost }.to_line()
}

pub fn TypedLine.is_minus(self) -> Bool { plain(@points).starts_with("-") }

pub fn TypedLine.with_other_sign(self) -> TypedLine {
  points = plain(@points)
  TypedLine {
    ..self,
    points: points.strip_prefix("-") else "-{points.strip_prefix("+") else points}",
  }
}

// A keyboard may give a dash or a true minus sign in place of a hyphen.
fn plain(typed: Str) -> Text { typed.trim().replace("−", "-").replace("–", "-") }

// A comma is only taken where the page would write one, so that 4,5 isn't read as 45.
fn whole_number(typed: Str) -> Int? {
  text = plain(typed)
  number = try text.replace(",", "").to_int()
  if text.has(',') and text != number.with_commas() { return none }
  number
}
