// Compares the readings of lengths that were measured more than once. That needs no geometry, so it
// can find any number of slips.
import ./pairs { Pair }
import ./readings { Readings }

// Returns each way to set aside as few of one length's readings as leaves the others in agreement.
// Readings are given by their positions.
fn outliers(readings: Readings, repeats: [Size]) -> List<List<Size>> {
  var ways = List<List<Size>>(), fewest = repeats.size
  for lowest in repeats {
    low = readings.lengths[lowest].mm
    aside =
      repeats.filter(i => not (low <= readings.lengths[i].mm <= low + 2.0 * readings.tolerance))
    fewest = min(fewest, aside.size)
    ways.push_unique(aside)
  }

  ways.filter(aside => aside.size == fewest)
}

// Trying each way is too slow if there are more than this.
const max_ways = 64

// Returns each way to set aside as few readings as leaves no two of one length at odds, or no way
// if there are too many to try. No conflict can be explained by fewer.
pub fn least_to_set_aside(readings: Readings) -> List<List<Size>> {
  var repeats_by_pair = Map<Pair, List<Size>>()
  for i, reading in readings.lengths { repeats_by_pair.get_or_insert(reading.pair(), []).push(i) }

  var ways: List<List<Size>> = [[]]
  for _, repeats in repeats_by_pair {
    choices = outliers(readings, repeats)
    ways = ways.flat_map(way => choices.map(more => ((copy way) + more).sorted()))
    if ways.size > max_ways { return [] }
  }

  ways
}
