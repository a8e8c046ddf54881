// The lines of a score sheet, and the results that they give. The page has this too, so that a form
// can show the results before they're saved.

pub type Points = Int where -9_999 <= it <= 9_999
pub type Games = Int where 0 <= it <= 99

pub data Line { player_id: Text, points: Points, won: Games, lost: Games }
  where (points <= 0 or won > 0) and (points >= 0 or lost > 0)

// A line as it's sent. It can hold any figures, so that a refusal of them can name the player.
pub data Entry { player_id: Text, points: Int, won: Int, lost: Int }

pub table Fault | advice: Str {
  bad_points    | "Points must be a whole number from -9,999 to 9,999."
  bad_won       | "Games won must be a whole number from 0 to 99."
  bad_lost      | "Games lost must be a whole number from 0 to 99."
  none_won      | "Points above zero need a game won."
  none_lost     | "Points below zero need a game lost."
}

pub spec fn Line.is_from(self, entry: Entry) -> Bool {
  @player_id == entry.player_id
    and @points == entry.points
    and @won == entry.won
    and @lost == entry.lost
}

pub fn Entry.to_line(self) -> Line fails Fault {
  claim succeeds
    == (-9_999 <= @points <= 9_999
      and 0 <= @won <= 99
      and 0 <= @lost <= 99
      and (if @points > 0 { @won >= 1 })
      and (if @points < 0 { @lost >= 1 }))
  claim if succeeds { result.is_from(self) }

  points = Points.of(@points) else fail Fault.bad_points
  won = Games.of(@won) else fail Fault.bad_won
  lost = Games.of(@lost) else fail Fault.bad_lost
  if points > 0 and won == 0 { fail Fault.none_won }
  if points < 0 and lost == 0 { fail Fault.none_lost }
  Line { player_id: @player_id, points, won, lost }
}

// The result of the player whose line is at this position.
pub fn result_at(lines: [Line], at: Size) -> Int {
  require at < lines.size
  spec own = lines[at].points + 50 * lines[at].won - 50 * lines[at].lost
  spec others_lost = lines[..at].sum(it => it.lost) + lines[at + 1..].sum(it => it.lost)
  claim if lines.size == 4 { result == own + 30 * others_lost }
  claim if lines.size == 3 { result == own + 40 * others_lost }

  // Nobody is worse off for what's on another's line.
  claim result >= own

  line = lines[at]
  lost_by_others = lines.sum(it => it.lost) - line.lost
  bonus = if lines.size == 4 { 30 } else { 40 }
  line.points + 50 * (line.won - line.lost) + bonus * lost_by_others
}
