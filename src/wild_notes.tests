// Draws notes that load, but that no real house would have.
import random

// Lengths that are tiny, huge, equal, or that make a triangle flat.
pub const odd_lengths: List<Int> = [1, 2, 700, 1000, 1000, 1414, 2000, 2001, 3000, 1_000_000]

pub fn wild_notes(edit rng: random.Rng) -> Text {
  var text = "tolerance {[1, 5, 5, 500, 1_000_000][rng.below(5)]}\n"
  for room in 0..1 + rng.below(3) {
    corners = 3 + rng.below(3)
    text.add("room r{room} {List.filled_by(corners, i => "{i}").join(" ")}\n")
    for _ in 0..rng.below(9) {
      (start, gap) = (rng.below(corners), 1 + rng.below(corners - 1))
      kind = if gap == 1 or gap == corners - 1 { "wall" } else { "diagonal" }
      text.add(
        "{kind} {start} {(start + gap) % corners} {odd_lengths[rng.below(odd_lengths.size)]}\n"
      )
    }

    for door in [room, (room + 1) % 3] {
      start = rng.below(corners)
      sizes = [[0, 100, 1000], [1, 700, 700], [0, 0, 300]].map(each => "{each[rng.below(3)]}")
      text.add("door d{door} {start} {(start + 1) % corners} {sizes.join(" ")}\n")
    }
  }

  text
}

// Gives each room a juts line and a blocked diagonal, if it has corners enough for them.
pub fn with_wild_lines(edit rng: random.Rng, text: Str) -> Text {
  var noted = ""
  for line in text.lines() {
    noted.add("{line}\n")
    if not line.starts_with("room") { continue }
    var corners = line.words().list()[2..].map(name => name)
    if corners.size > 3 { noted.add("blocked {["0 2", "3 1"][rng.below(2)]}\n") }
    rng.shuffle(edit corners)
    noted.add("juts {corners[..rng.below(corners.size - 2)].join(" ")}\n")
  }

  noted
}
