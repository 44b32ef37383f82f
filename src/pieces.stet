// Splits a task's working days and its cost.
import ./schedule { Money }

pub data Piece { days: Size, cost: Money }

// Splits work after each of `cuts` days. The cuts may repeat and be in any order, and one that
// isn't inside the work splits nothing. The cost is shared in proportion to the days.
pub fn split(days: Size, cost: Money, cuts: [Int]) -> List<Piece> {
  claim result.sum(piece => piece.days) == days
  claim result.sum(piece => piece.cost.units) == cost.units

  // Splitting never loses a milestone, makes an empty piece, or turns a cost into a credit.
  claim result.size >= 1
  claim if days > 0 {
    every piece in result { piece.days > 0 }
  }

  claim if cost >= 0 {
    every piece in result { piece.cost >= 0 }
  }

  // No cut is left inside a piece.
  claim every at, piece in result {
    not has_cut_inside(cuts, result[..at].sum(earlier => earlier.days), piece.days)
  }

  if days == 0 { return [Piece { days, cost }] }
  lengths = lengths_between(days, cuts)
  shares = cost.split_by_weights(lengths) else panic("every length is positive")
  List.filled_by(lengths.size, at => Piece { days: lengths[at], cost: shares[at] })
}

pub spec fn has_cut_inside(cuts: [Int], from: Int, days: Int) -> Bool {
  any cut in cuts { from < cut < from + days }
}

fn lengths_between(days: Size, cuts: [Int]) -> List<Int> {
  require days > 0
  claim result.sum() == days and every length in result { length > 0 }
  claim result.size > 0
  claim every at, length in result { not has_cut_inside(cuts, result[..at].sum(), length) }

  var lengths = List<Int>(), done = 0
  in_order = cuts.sorted()
  for next, cut in in_order {
    invariant done == lengths.sum()
    invariant every passed in in_order[..next] { passed <= done or passed >= days }
    invariant every at, length in lengths { not has_cut_inside(cuts, lengths[..at].sum(), length) }

    if done < cut < days {
      lengths.push(cut - done)
      done = cut
    }
  }

  lengths.push(days - done)
  lengths
}

expect split(0, 7.50, [0, 1]) == [Piece { days: 0, cost: 7.50 }]

expect split(10, 100, [7, 0, 2, 7, 10])
  == [Piece { days: 2, cost: 20 }, Piece { days: 5, cost: 50 }, Piece { days: 3, cost: 30 }]

expect split(3, 1, [1, 2]).map(piece => piece.cost.units) == [34, 33, 33]
