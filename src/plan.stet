// The answer: each room's corners and area, and every recorded length beside its calculated one.
import ./advice
import ./exact { Checked, Position, is_truthful }
import ./geometry { Point }
import ./notes { Length, Millimeters, Notes, Room }
import ./readings { Readings }
import ./shapes { Doubt }
import ./survey { Survey }

pub data CornerPlan { name: Text, at: Position }

pub data LengthPlan { line: Int, start: Text, end: Text, length: Checked }

pub data NextMeasurement { start: Text, end: Text, why: Text }

pub type Status = resolved | unresolved

// An unresolved room's corners and area are those of one shape that it might have.
pub data RoomPlan {
  name: Text,
  status: Status,
  reason: Text?,
  area_mm2: Int,
  corners: List<CornerPlan>,
  lengths: List<LengthPlan>,
  measure_next: List<NextMeasurement>,
}

pub data Plan { tolerance_mm: Millimeters, resolved_area_mm2: Int, rooms: List<RoomPlan> }

spec fn shows_length(
  shown: LengthPlan,
  length: Length,
  corners: [CornerPlan],
  tolerance: Int,
) -> Bool {
  length.start < corners.size
    and length.end < corners.size
    and shown.line == length.line
    and shown.start == corners[length.start].name
    and shown.end == corners[length.end].name
    and is_truthful(
      shown.length,
      length.mm,
      corners[length.start].at,
      corners[length.end].at,
      tolerance,
    )
}

// Whether the plan has each of the room's lengths, unchanged, and judges it by the plan's own
// corners.
spec fn shows_room(shown: RoomPlan, room: Room, tolerance: Int) -> Bool {
  shown.name == room.name
    and shown.corners.size == room.corners.size
    and (every i, corner in shown.corners { corner.name == room.corners[i] })
    and shown.lengths.size == room.lengths.size
    and every i, length in room.lengths {
      shows_length(shown.lengths[i], length, shown.corners, tolerance)
    }
}

fn length_plan(length: Length, corners: [CornerPlan], tolerance: Millimeters) -> LengthPlan {
  claim shows_length(result, length, corners, tolerance)

  start = corners[length.start]
  end = corners[length.end]
  LengthPlan {
    line: length.line,
    start: start.name,
    end: end.name,
    length: exact.check(length.mm, start.at, end.at, tolerance),
  }
}

table explain(doubt: Doubt) -> Str {
  :too_few_triangles => "too few lengths divide it into triangles"
  :too_many_to_try   => "there are too many possible shapes to try"
  :conflict          => "its shape depends on which lengths are wrong"
  :folds(_)          => "its triangles fit together in more than one way"
  :wobbles(_)        => "the tape's tolerance leaves a corner loose"
}

fn room_plan(room: Room, found: Survey, outline: [Point], tolerance: Millimeters) -> RoomPlan {
  claim if succeeds { shows_room(result, room, tolerance) }
  claim if succeeds { (result.status == :resolved) == (found.shape.doubt is none) }

  var corners = List<CornerPlan>()
  for i, name in room.corners {
    corners.push(CornerPlan { name, at: Position.near(outline[i]) })
  }

  RoomPlan {
    name: room.name,
    status: if found.shape.doubt is none { :resolved } else { :unresolved },
    reason: found.shape.doubt.map(doubt => copy explain(doubt)),
    area_mm2: geometry.area(outline).round().to_int() else fail exact.TooFar {},
    lengths: room.lengths.map(length => length_plan(length, corners, tolerance)),
    corners,
    measure_next: advice.suggestions(found).map(each => NextMeasurement {
      start: room.corners[each.start],
      end: room.corners[each.end],
      why: each.purpose.text,
    }),
  }
}

pub fn Plan.of(notes: Notes) -> Plan {
  claim if succeeds {
    result.tolerance_mm == notes.tolerance
      and result.rooms.size == notes.rooms.size
      and every i, room in notes.rooms { shows_room(result.rooms[i], room, notes.tolerance) }
  }

  surveys = notes.rooms.map(room => survey.survey(Readings.of(room, notes.tolerance)))
  var rooms = List<RoomPlan>()
  for i, room in notes.rooms {
    outline = geometry.aligned(surveys[i].shape.outline, 0, 1)
    rooms.push(room_plan(room, surveys[i], outline, notes.tolerance))
  }

  resolved_area_mm2 = rooms.sum(room => if room.status == :resolved { room.area_mm2 } else { 0 })
  Plan { tolerance_mm: notes.tolerance, resolved_area_mm2, rooms }
}

pub fn RoomPlan.conflicts(self) -> Size {
  @lengths.count(each => each.length.verdict == :conflicting)
}

pub fn Plan.is_settled(self) -> Bool {
  @rooms.all(room => room.status == :resolved and room.conflicts() == 0)
}
