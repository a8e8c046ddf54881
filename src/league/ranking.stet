// A season's ranking, from its players' results.
import time

// A player's result at one evening.
pub data Score { evening_id: Text, date: time.Date, starts: Moment, value: Int }

// One player's results. Those that are counted make up their total.
pub data Tally { counted: List<Score>, dropped: List<Score> }

pub fn tally(scores: [Score], required: Size) -> Tally {
  claim is_permutation(result.counted + result.dropped, scores)
  claim result.counted.size == min(required, scores.size)

  // Nobody has a result dropped while a worse one counts, or a later one that's as good.
  claim every kept in result.counted {
    every lost in result.dropped {
      kept.value > lost.value or (kept.value == lost.value and kept.starts <= lost.starts)
    }
  }

  best_first = scores.sorted_by(it => (-it.value, it.starts))
  count = min(required, scores.size)
  Tally { counted: best_first[..count].list(), dropped: best_first[count..].list() }
}

pub data Contender { player_id: Text, scores: List<Score> }
pub data Placing { player_id: Text, place: Int, total: Int, result_count: Int }

fn Contender.total(self, required: Size) -> Int {
  tally(@scores, required).counted.sum(it => it.value)
}

// Those who share a place stay in the order that they're given in.
pub fn rank(contenders: [Contender], required: Size) -> List<Placing> {
  claim is_permutation(result.map(it => it.player_id), contenders.map(it => it.player_id))
  claim every row in result {
    any it in contenders {
      it.player_id == row.player_id
        and row.total == tally(it.scores, required).counted.sum(score => score.value)
        and row.result_count == it.scores.size
    }
  }

  claim every row in result { row.place == 1 + result.count(it => it.total > row.total) }

  // Nobody is listed below someone whom they've beaten.
  claim every j in 0..result.size {
    every i in 0..j { result[i].total >= result[j].total }
  }

  best_first = contenders
    .map(it => Placing {
      player_id: it.player_id,
      place: 1,
      total: it.total(required),
      result_count: it.scores.size,
    })
    .sorted_by(it => -it.total)
  best_first.map(row => Placing { ..row, place: 1 + best_first.count(it => it.total > row.total) })
}
