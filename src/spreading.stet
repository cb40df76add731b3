// Cuts a production interval at each midnight, and shares its milk among the pieces.
import time
import zone { Zone }
import ./calendar { Day, is_barn_day, is_known_day }
import ./intervals { Grams, Interval, length }

// The part of an interval that lies in one day.
pub data Piece { day: Day, start: Moment, end: Moment, grams: Grams }
  where day.start <= start < end <= day.end

// Whether the piece's milk is within a gram of its exact share of the interval's.
spec fn is_fair_share(piece: Piece, interval: Interval) -> Bool {
  whole = length(interval.start, interval.end)
  (piece.grams - 1) * whole
    < interval.grams * length(piece.start, piece.end)
    < (piece.grams + 1) * whole
}

// How much of the interval's milk had been made by `moment`, at a steady rate and rounded down.
spec fn running_total(interval: Interval, moment: Moment) -> Int {
  opaque
  if moment <= interval.start { return 0 }
  if moment >= interval.end { return interval.grams }
  interval.grams * length(interval.start, moment) / length(interval.start, interval.end)
}

// How much of the interval's milk was made on `day`.
pub spec fn share_of(interval: Interval, day: Day) -> Int {
  running_total(interval, day.end) - running_total(interval, day.start)
}

// A day's share is within a gram of its share by time, so a day that has none of the interval's
// time gets none of its milk.
pub proof fn shares_are_fair(interval: Interval, day: Day) {
  spec whole = length(interval.start, interval.end)
  spec overlap = max(length(max(interval.start, day.start), min(interval.end, day.end)), 0)
  spec share = share_of(interval, day)
  claim (share - 1) * whole < interval.grams * overlap < (share + 1) * whole
}

// The milk that the cow had made by `moment`, at a steady rate. A piece gets the difference between
// two of these running totals, so rounding can't lose a gram.
fn made_by(interval: Interval, moment: Moment) -> Grams {
  require interval.start <= moment <= interval.end
  spec exact = interval.grams * length(interval.start, moment)
  claim result * length(interval.start, interval.end) <= exact
  claim exact < (result + 1) * length(interval.start, interval.end)
  claim result == running_total(interval, moment)

  elapsed = moment - interval.start
  whole = interval.end - interval.start
  interval.grams.mul_div(elapsed.micros(), whole.micros(), :floor) else never
}

fn cut_piece(interval: Interval, day: Day, start: Moment) -> Piece {
  require interval.start <= start < interval.end
  claim result.start == start and result.end == min(day.end, interval.end)
  claim result.day == day
  claim result.grams == made_by(interval, result.end) - made_by(interval, start)
  claim is_fair_share(result, interval)

  end = min(day.end, interval.end)
  Piece { day, start, end, grams: made_by(interval, end) - made_by(interval, start) }
}

pub spec fn milk_dated(pieces: [Piece], date: time.Date) -> Int {
  pieces.sum(piece => if piece.day.date == date { Int(piece.grams) } else { 0 })
}

// Where the first `count` pieces leave off.
pub spec fn end_of_first(count: Int, pieces: [Piece], interval: Interval) -> Moment {
  if pieces.get(count - 1) is some(piece) { piece.end } else { interval.start }
}

// Whether the pieces follow one another from the interval's start, with no hole or overlap.
spec fn are_end_to_end(pieces: [Piece], interval: Interval) -> Bool {
  every index, piece in pieces { piece.start == end_of_first(index, pieces, interval) }
}

// Whether the piece lies in one of the barn's days, and in no other.
pub spec fn is_in_one_day(piece: Piece, barn_zone: Zone) -> Bool {
  is_barn_day(piece.day, barn_zone) and every other: Day {
    if is_known_day(other, barn_zone) and other.date != piece.day.date {
      other.end <= piece.start or piece.end <= other.start
    }
  }
}

pub fn split_by_day(interval: Interval, barn_zone: Zone) -> List<Piece> {
  // The pieces have all of the interval's milk and all of its time, and each has its share.
  claim result.sum(piece => piece.grams) == interval.grams
  claim result.sum(piece => length(piece.start, piece.end)) == length(interval.start, interval.end)
  claim every piece in result { interval.start <= piece.start and piece.end <= interval.end }
  claim every piece in result { is_fair_share(piece, interval) }
  claim are_end_to_end(result, interval)
  claim end_of_first(result.size, result, interval) == interval.end

  // Each day gets just the milk that was made on it.
  claim every piece in result { is_in_one_day(piece, barn_zone) }
  claim every day: Day {
    if is_known_day(day, barn_zone) { milk_dated(result, day.date) == share_of(interval, day) }
  }

  var pieces = List<Piece>(), start = interval.start
  while start < interval.end {
    invariant pieces.sum(piece => piece.grams) == made_by(interval, start)

    // No piece so far reaches outside the interval.
    invariant every piece in pieces { interval.start <= piece.start and piece.end <= interval.end }

    // Rounding errors don't build up from one piece to the next.
    invariant every piece in pieces { is_fair_share(piece, interval) }
    invariant end_of_first(pieces.size, pieces, interval) == start
    invariant every day: Day {
      if is_known_day(day, barn_zone) {
        milk_dated(pieces, day.date)
          == running_total(interval, min(start, day.end))
            - running_total(interval, min(start, day.start))
      }
    }

    piece = cut_piece(interval, calendar.day_at(barn_zone, start), start)
    start = piece.end
    pieces.push(piece)
  }

  pieces
}
