// The two ends of a wall or a diagonal, whichever way round it was written.
import ./geometry { Point, distance }
import ./notes { Corner }

pub data Pair { start: Corner, end: Corner } where start <= end

Pair is Ordered

pub fn Pair.new(a: Corner, b: Corner) -> Pair { Pair { start: min(a, b), end: max(a, b) } }

expect Pair(3, 1) == Pair { start: 1, end: 3 } and Pair(0, 3) < Pair(1, 2) < Pair(1, 3)

pub fn Pair.is_wall(self, corners: Size) -> Bool {
  @end - @start == 1 or @end - @start == corners - 1
}

pub fn Pair.mm_in(self, outline: [Point]) -> F64 { distance(outline[@start], outline[@end]) }

pub fn all_pairs(corners: Size) -> List<Pair> {
  claim every pair: Pair { result.has(pair) == (pair.start < pair.end < corners) }

  var pairs = List<Pair>()
  for start in 0..corners {
    for end in start + 1..corners {
      invariant every pair: Pair {
        pairs.has(pair)
          == (pair.start < pair.end < corners
            and (pair.start < start or (pair.start == start and pair.end < end)))
      }

      pairs.push(Pair { start, end })
    }
  }

  pairs
}
