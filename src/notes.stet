// The measuring notes. Their format belongs to legacy/notebook.py, which notes.py calls.

pub type Millimeters = Int where 0 <= it <= 1_000_000

// A corner is its position in its room's list of corners.
pub type Corner = Size

// A wall or a diagonal.
pub data Length { start: Corner, end: Corner, mm: Millimeters, line: Int }
  where start != end and mm > 0

// A doorway, as measured from one room. It begins `offset` along the wall from the corner `start`,
// and `depth` is the thickness of that wall.
pub data Door {
  name: Text,
  start: Corner,
  end: Corner,
  offset: Millimeters,
  width: Millimeters,
  depth: Millimeters,
  line: Int,
} where start != end and width > 0

// These corners, and no others, jut into the room. They're in the room's order.
pub data Juts { corners: List<Corner>, line: Int }

// The corners run counterclockwise, as seen from above. Something is in the way of each `blocked`
// diagonal.
pub data Room {
  name: Text,
  corners: List<Text>,
  lengths: List<Length>,
  doors: List<Door>,
  juts: Juts? = none,
  blocked: List<(Corner, Corner)> = [],
}
  where corners.size >= 3
    and lengths.all(length => length.start < corners.size and length.end < corners.size)
    and doors.all(door => door.start < corners.size and door.end < corners.size)

pub data Notes { tolerance: Millimeters, rooms: List<Room> } where tolerance > 0

pub data BadLine { line: Int, problem: Text }

// A room as the old reader sees it.
pub data SquareRoom { corners: List<(Int, Int)>, area_mm2: Int }

pub port Notebook {
  load(text: Str) readonly -> Notes fails BadLine
  read_square(room: Room) readonly -> SquareRoom?
}
