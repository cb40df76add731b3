// Cuts a production interval at each midnight, and shares its milk among the pieces.
import zone { Zone }
import ./calendar { Day }
import ./intervals { Grams, Interval, length }

// The part of an interval that lies in one day.
pub data Piece { day: Day, start: Moment, end: Moment, grams: Grams }
  where day.start <= start < end <= day.end

// Whether the piece's milk is within a gram of its exact share of the interval's.
spec fn is_fair_share(piece: Piece, interval: Interval) -> Bool {
  whole = length(interval.start, interval.end)
  (piece.grams - 1) * whole
    < interval.grams * length(piece.start, piece.end)
    < (piece.grams + 1) * whole
}

// The milk that the cow had made by `moment`, at a steady rate. A piece gets the difference between
// two of these running totals, so rounding can't lose a gram.
fn made_by(interval: Interval, moment: Moment) -> Grams {
  require interval.start <= moment <= interval.end
  spec exact = interval.grams * length(interval.start, moment)
  claim result * length(interval.start, interval.end) <= exact
  claim exact < (result + 1) * length(interval.start, interval.end)

  elapsed = moment - interval.start
  whole = interval.end - interval.start
  interval.grams.mul_div(elapsed.micros(), whole.micros(), :floor) else never
}

fn cut_piece(interval: Interval, day: Day, start: Moment) -> Piece {
  require interval.start <= start < interval.end
  claim result.start == start and result.end <= interval.end
  claim result.grams == made_by(interval, result.end) - made_by(interval, start)
  claim is_fair_share(result, interval)

  end = min(day.end, interval.end)
  Piece { day, start, end, grams: made_by(interval, end) - made_by(interval, start) }
}

pub fn split_by_day(interval: Interval, barn_zone: Zone) -> List<Piece> {
  // The pieces have all of the interval's milk and all of its time, and each has its share.
  claim result.sum(piece => piece.grams) == interval.grams
  claim result.sum(piece => length(piece.start, piece.end)) == length(interval.start, interval.end)
  claim every piece in result { interval.start <= piece.start and piece.end <= interval.end }
  claim every piece in result { is_fair_share(piece, interval) }

  var pieces = List<Piece>(), start = interval.start
  while start < interval.end {
    invariant pieces.sum(piece => piece.grams) == made_by(interval, start)
    invariant every piece in pieces { interval.start <= piece.start and piece.end <= interval.end }
    invariant every piece in pieces { is_fair_share(piece, interval) }

    piece = cut_piece(interval, calendar.day_at(barn_zone, start), start)
    start = piece.end
    pieces.push(piece)
  }

  pieces
}
