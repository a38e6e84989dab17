// The answer: each room's corners and area, and every recorded length beside its calculated one.
import json { Json }
import ./exact { Checked, Position, is_truthful }
import ./geometry { Point }
import ./house { DoorPlace, PlacedRoom, Problem }
import ./next_steps { NextMeasurement, NextSteps, Remark }
import ./notes { Door, Juts, Length, Millimeters, Notes, Room }
import ./off_limits { OffLimits, TapeLength, has_no_diagonal_left, is_blocked, is_too_long }
import ./openings { Opening }
import ./overlaps { DoorOverlap, RoomOverlap }
import ./readings { Readings }
import ./reasons { Reason, why_unresolved }
import ./survey { Survey }

pub data CornerPlan { name: Text, at: Position }

pub data LengthPlan { line: Int, start: Text, end: Text, length: Checked }

// A door has either an opening, or a conflict that says why it has none.
pub data DoorPlan {
  line: Int,
  name: Text,
  start: Text,
  end: Text,
  leads_to: Text?,
  opening: Opening?,
  conflict: Text?,
  offset: Checked,
  width: Checked,
  depth: Checked,
}

// The line conflicts if any corner disagrees with it as shown.
pub data JutsPlan { line: Int, corners: List<Text>, disagreeing: List<Text> }

pub type Status = resolved | unresolved

// An unresolved room's corners and area are those of one shape that it might have. Corners
// are measured from the origin of the room's group.
pub data RoomPlan {
  name: Text,
  status: Status,
  reason: Reason?,
  area_mm2: Int,
  old_area_mm2: Int?,  // The old reader's answer, if it was asked for and has one.
  group: Size,
  is_position_firm: Bool,
  corners: List<CornerPlan>,
  lengths: List<LengthPlan>,
  doors: List<DoorPlan>,
  measure_next: List<NextMeasurement>,
  juts: JutsPlan? = none,
  remark: Remark? = none,  // Only the text shows this.
}

pub data Plan {
  tolerance_mm: Millimeters,
  resolved_area_mm2: Int,
  rooms: List<RoomPlan>,
  room_overlaps: List<RoomOverlap>,
  door_overlaps: List<DoorOverlap>,
}

pub Plan is Json

spec fn shows_length(
  shown: LengthPlan,
  length: Length,
  corners: [CornerPlan],
  tolerance: Int,
) -> Bool {
  length.start < corners.size
    and length.end < corners.size
    and shown.line == length.line
    and shown.start == corners[length.start].name
    and shown.end == corners[length.end].name
    and is_truthful(
      shown.length,
      length.mm,
      corners[length.start].at,
      corners[length.end].at,
      tolerance,
    )
}

spec fn shows_door(shown: DoorPlan, door: Door, corners: [CornerPlan], tolerance: Int) -> Bool {
  shown.name == door.name
    and shown.line == door.line
    and door.start < corners.size
    and door.end < corners.size
    and shown.start == corners[door.start].name
    and shown.end == corners[door.end].name
    and match shown.opening {
      some(opening) => is_truthful(
        shown.offset,
        door.offset,
        corners[door.start].at,
        opening.near,
        tolerance,
      )
        and is_truthful(shown.width, door.width, opening.near, opening.far, tolerance)
        and is_truthful(shown.depth, door.depth, opening.near, opening.beyond, tolerance)
      none => is_rejected(shown.offset, door.offset)
        and is_rejected(shown.width, door.width)
        and is_rejected(shown.depth, door.depth)
    }
}

spec fn is_rejected(checked: Checked, recorded: Int) -> Bool {
  checked.recorded_mm == recorded and checked.verdict == :conflicting
}

// Whether the plan has each of the room's lengths, unchanged, and judges it by the plan's own
// corners.
spec fn shows_room(shown: RoomPlan, room: Room, tolerance: Int) -> Bool {
  shown.name == room.name
    and shown.corners.size == room.corners.size
    and (every i, corner in shown.corners { corner.name == room.corners[i] })
    and shown.doors.size == room.doors.size
    and (every i, door in room.doors { shows_door(shown.doors[i], door, shown.corners, tolerance) })
    and shown.lengths.size == room.lengths.size
    and every i, length in room.lengths {
      shows_length(shown.lengths[i], length, shown.corners, tolerance)
    }
}

spec fn shows_area(shown: RoomPlan) -> Bool {
  exact.is_area_of(shown.area_mm2, shown.corners.map(corner => corner.at))
}

spec fn agrees_as_shown(corners: [CornerPlan], juts: Juts, at: Size, tolerance: Int) -> Bool {
  at < corners.size
    and exact.is_as_noted(
      corners[if at == 0 { corners.size - 1 } else { at - 1 }].at,
      corners[at].at,
      corners[if at + 1 == corners.size { 0 } else { at + 1 }].at,
      juts.corners.has(at),
      tolerance,
    )
}

// Whether the line is as it was noted, and names just the corners that disagree with it.
spec fn shows_line(shown: JutsPlan, juts: Juts, corners: [CornerPlan], tolerance: Int) -> Bool {
  shown.line == juts.line
    and shown.corners.size == juts.corners.size
    and (every i, at in juts.corners { at < corners.size and shown.corners[i] == corners[at].name })
    and (every at, corner in corners {
      agrees_as_shown(corners, juts, at, tolerance) or shown.disagreeing.has(corner.name)
    })
    and every name in shown.disagreeing {
      any at, corner in corners {
        corner.name == name and not agrees_as_shown(corners, juts, at, tolerance)
      }
    }
}

spec fn shows_juts(shown: RoomPlan, room: Room, tolerance: Int) -> Bool {
  juts = room.juts else return shown.juts is none
  line = shown.juts else return false
  shows_line(line, juts, shown.corners, tolerance)
    and if line.disagreeing.size > 0 {
      shown.status == :unresolved
        and shown.reason == some(:juts_conflict)
        and not shown.is_position_firm
    }
}

spec fn asks_for_nothing_blocked(shown: RoomPlan, room: Room) -> Bool {
  every next in shown.measure_next {
    any a, start in room.corners {
      any b, end in room.corners {
        next.start == start and next.end == end and not is_blocked(room, a, b)
      }
    }
  }
}

spec fn heeds_what_was_seen(shown: RoomPlan, room: Room, tolerance: Int) -> Bool {
  shows_juts(shown, room, tolerance) and asks_for_nothing_blocked(shown, room)
}

spec fn asks_within_reach(shown: RoomPlan, room: Room, tape: TapeLength?) -> Bool {
  mm = tape else return true
  positions = shown.corners.map(corner => corner.at)
  every next in shown.measure_next {
    any a, start in room.corners {
      any b, end in room.corners {
        next.start == start and next.end == end and not is_too_long(room, positions, mm, a, b)
      }
    }
  }
}

// Whether the notes alone bear out a row that says that nothing is left to measure.
spec fn gives_up_truly(shown: RoomPlan, room: Room) -> Bool {
  if shown.remark is some(:dead_end(:blocked)) { has_no_diagonal_left(room) }
}

// An unresolved room has something to measure, or else says why it hasn't. One that its doors have
// bent always has them to measure.
spec fn shows_way_on(shown: RoomPlan) -> Bool {
  has_doors = shown.remark is some(:measure_doors(_))
  gives_up = shown.remark is some(:dead_end(_))
  (if shown.reason == some(:bent) { has_doors })
    and if shown.status == :unresolved and shown.measure_next.is_empty() and not has_doors {
      gives_up or shown.has_juts_conflict()
    } else {
      not gives_up
    }
}

// A room that its own lengths leave in no doubt is only unresolved if its doors have bent it, or
// its juts conflict.
spec fn shows_doubt(shown: RoomPlan, found: Survey) -> Bool {
  if found.is_resolved() {
    shown.status == :resolved or shown.reason == some(:bent) or shown.has_juts_conflict()
  } else {
    shown.status == :unresolved
  }
}

fn corner_plans(room: Room, outline: [Point]) -> List<CornerPlan> {
  claim if succeeds {
    result.size == room.corners.size
      and every i, corner in result { corner.name == room.corners[i] }
  }

  var corners = List<CornerPlan>()
  for i, name in room.corners {
    corners.push(CornerPlan { name, at: Position.near(outline[i]) })
  }

  corners
}

fn length_plan(length: Length, corners: [CornerPlan], tolerance: Millimeters) -> LengthPlan {
  claim shows_length(result, length, corners, tolerance)

  start = corners[length.start]
  end = corners[length.end]
  LengthPlan {
    line: length.line,
    start: start.name,
    end: end.name,
    length: exact.check(length.mm, start.at, end.at, tolerance),
  }
}

fn juts_plan(juts: Juts, corners: [CornerPlan], tolerance: Millimeters) -> JutsPlan {
  claim shows_line(result, juts, corners, tolerance)

  var disagreeing = List<Text>()
  for i, corner in corners {
    invariant every at in 0..i {
      agrees_as_shown(corners, juts, at, tolerance) or disagreeing.has(corners[at].name)
    }

    invariant every name in disagreeing {
      any at in 0..i {
        corners[at].name == name and not agrees_as_shown(corners, juts, at, tolerance)
      }
    }

    before = corners[if i == 0 { corners.size - 1 } else { i - 1 }]
    after = corners[if i + 1 == corners.size { 0 } else { i + 1 }]
    if not exact.agrees(before.at, corner.at, after.at, juts.corners.has(i), tolerance) {
      disagreeing.push(corner.name)
    }
  }

  JutsPlan { line: juts.line, corners: juts.corners.map(i => corners[i].name), disagreeing }
}

pub fn JutsPlan.is_conflicting(self) -> Bool { not @disagreeing.is_empty() }

pub fn RoomPlan.has_juts_conflict(self) -> Bool { @juts is some(juts) and juts.is_conflicting() }

fn describe(problem: Problem) -> Text {
  match problem {
    :past_end_of_wall => "it runs past the end of a wall"
    :sides_disagree => "its two sides differ in width or depth"
    :misplaced => "its rooms only fit together if its opening is bent out of shape"
    :open_loop(others) => "it doesn't line up with {others.join(", ")}, or with the rooms between"
  }
}

fn door_plan(
  door: Door,
  place: DoorPlace,
  take leads_to: Text?,
  corners: [CornerPlan],
  tolerance: Millimeters,
) -> DoorPlan {
  claim if succeeds { shows_door(result, door, corners, tolerance) }

  var plan = DoorPlan {
    line: door.line,
    name: door.name,
    start: corners[door.start].name,
    end: corners[door.end].name,
    leads_to,
    opening: none,
    conflict: none,
    offset: exact.unplaced(door.offset),
    width: exact.unplaced(door.width),
    depth: exact.unplaced(door.depth),
  }

  match place {
    :conflicting(problem) => plan.conflict = describe(problem)
    :placed(doorway) => {
      near = Position.near(doorway.near)
      far = Position.near(doorway.far)
      beyond = Position.near(doorway.beyond)
      plan.opening = Opening { near, far, beyond }
      plan.offset = exact.check(door.offset, corners[door.start].at, near, tolerance)
      plan.width = exact.check(door.width, near, far, tolerance)
      plan.depth = exact.check(door.depth, near, beyond, tolerance)
    }
  }

  plan
}

fn room_beyond(notes: Notes, room: Room, door: Door) -> Text? {
  notes.rooms.first_where(other => {
    other.name != room.name and other.doors.any(each => each.name == door.name)
  })?.name
}

fn door_plans(
  notes: Notes,
  room: Room,
  places: [DoorPlace],
  corners: [CornerPlan],
) -> List<DoorPlan> {
  claim if succeeds {
    result.size == room.doors.size
      and every i, door in room.doors { shows_door(result[i], door, corners, notes.tolerance) }
  }

  var doors = List<DoorPlan>()
  for i, door in room.doors {
    leads_to = room_beyond(notes, room, door)
    doors.push(door_plan(door, places[i], leads_to, corners, notes.tolerance))
  }

  doors
}

fn room_plan(
  notes: Notes,
  room: Room,
  found: Survey,
  placed: PlacedRoom,
  old_area_mm2: Int?,
  tape: TapeLength?,
) -> RoomPlan {
  proved require house.names_doors_if_bent(placed, found)
  claim if succeeds { shows_room(result, room, notes.tolerance) }
  claim if succeeds { heeds_what_was_seen(result, room, notes.tolerance) }
  claim if succeeds { asks_within_reach(result, room, tape) }
  claim if succeeds { gives_up_truly(result, room) }
  claim if succeeds { shows_area(result) and shows_way_on(result) }
  claim if succeeds {
    (result.status == :resolved) == (found.is_resolved() and not result.has_juts_conflict())
  }

  claim if succeeds and found.shape.doubt is some(:bent(_)) {
    result.reason == some(:bent) or result.has_juts_conflict()
  }

  corners = corner_plans(room, placed.outline)
  doors = door_plans(notes, room, placed.doors, corners)
  lengths = room.lengths.map(length => length_plan(length, corners, notes.tolerance))

  // Each length is judged by the corners that are shown.
  prove every i, length in room.lengths {
    shows_length(lengths[i], length, corners, notes.tolerance)
  }

  juts = room.juts.map(each => juts_plan(each, corners, notes.tolerance))
  reason = why_unresolved(found, juts is some(shown) and shown.is_conflicting())
  positions = corners.map(corner => corner.at)
  off_limits = OffLimits.of(room, positions, tape)
  next = NextSteps.of(room, found, reason, placed.bending_doors, off_limits)

  // No length is asked for between two corners whose diagonal is blocked.
  prove every each in next.lengths {
    any a, start in room.corners {
      any b, end in room.corners {
        each.start == start and each.end == end and not is_blocked(room, a, b)
      }
    }
  }

  unrounded_mm2 = geometry.area(placed.outline).round().to_int() else fail exact.TooFar {}
  RoomPlan {
    name: room.name,
    status: if reason is none { :resolved } else { :unresolved },
    reason,
    area_mm2: exact.area_mm2(positions, unrounded_mm2),
    old_area_mm2,
    group: placed.group,
    is_position_firm: placed.is_firm and reason is none,
    lengths,
    corners,
    doors,
    measure_next: next.lengths,
    juts,
    remark: next.remark,
  }
}

// Lays out the house, and judges each room's lengths by where its corners end up.
fn room_plans(
  notes: Notes,
  take surveys: List<Survey>,
  misplaced: Set<Text>,
  old_areas: Map<Text, Int>,
  tape: TapeLength?,
) -> List<RoomPlan> {
  require surveys.size == notes.rooms.size
  claim if succeeds {
    result.size == notes.rooms.size and every i, room in notes.rooms {
      shows_room(result[i], room, notes.tolerance)
        and heeds_what_was_seen(result[i], room, notes.tolerance)
        and asks_within_reach(result[i], room, tape)
        and gives_up_truly(result[i], room)
        and shows_doubt(result[i], (old surveys)[i])
    }
  }

  claim if succeeds {
    every room in result { shows_area(room) and shows_way_on(room) }
  }

  var rechecked = surveys, rooms = List<RoomPlan>()
  placed = house.lay_out(notes, edit rechecked, misplaced)
  for i, room in notes.rooms {
    rooms.push(room_plan(notes, room, rechecked[i], placed[i], old_areas.get(room.name), tape))
  }

  rooms
}

// `old_areas` is by room name, and is only there to be shown. The `tape` is only for the advice.
pub fn Plan.of(notes: Notes, old_areas: Map<Text, Int> = Map(), tape: TapeLength? = none) -> Plan {
  claim if succeeds {
    result.tolerance_mm == notes.tolerance
      and result.rooms.size == notes.rooms.size
      and every i, room in notes.rooms { shows_room(result.rooms[i], room, notes.tolerance) }
  }

  claim if succeeds {
    every i, room in notes.rooms {
      shows_doubt(result.rooms[i], survey.survey(Readings.of(room, notes.tolerance)))
    }
  }

  claim if succeeds {
    every i, room in notes.rooms { heeds_what_was_seen(result.rooms[i], room, notes.tolerance) }
  }

  claim if succeeds {
    every i, room in notes.rooms { asks_within_reach(result.rooms[i], room, tape) }
  }

  claim if succeeds {
    every i, room in notes.rooms { gives_up_truly(result.rooms[i], room) }
  }

  claim if succeeds { openings.are_true(notes, result.rooms) }
  claim if succeeds {
    every room in result.rooms { shows_area(room) and shows_way_on(room) }
  }

  claim if succeeds {
    result.resolved_area_mm2
      == result.rooms.filter(room => room.status != :unresolved).sum(room => room.area_mm2)
  }

  claim if succeeds {
    result.room_overlaps == overlaps.of_rooms(result.rooms)
      and result.door_overlaps
        == result.rooms.flat_map(room => overlaps.of_doors(room, notes.tolerance))
  }

  surveys = notes.rooms.map(room => survey.survey(Readings.of(room, notes.tolerance)))
  var misplaced = Set<Text>()
  var rooms = room_plans(notes, surveys, misplaced, old_areas, tape)
  while openings.find_misplaced(notes, rooms) is some(door) {
    if misplaced.has(door) { panic("a door that's left out has no opening") }
    misplaced.add(door)
    rooms = room_plans(notes, surveys, misplaced, old_areas, tape)
  }

  resolved_area_mm2 = rooms.sum(room => if room.status == :resolved { room.area_mm2 } else { 0 })
  room_overlaps = overlaps.of_rooms(rooms)
  door_overlaps = rooms.flat_map(room => overlaps.of_doors(room, notes.tolerance))
  Plan { tolerance_mm: notes.tolerance, resolved_area_mm2, rooms, room_overlaps, door_overlaps }
}

pub fn DoorPlan.conflicts(self) -> Size {
  [@offset, @width, @depth].count(each => each.verdict == :conflicting)
}

pub fn RoomPlan.conflicts(self) -> Int {
  @lengths.count(each => each.length.verdict == :conflicting) + @doors.sum(door => door.conflicts())
}

// Whether nothing overlaps, every room is resolved, and every length is matched, including those of
// its doors.
pub spec fn leaves_nothing_open(plan: Plan) -> Bool {
  plan.room_overlaps.size == 0 and plan.door_overlaps.size == 0 and every room in plan.rooms {
    room.status == :resolved
      and (every each in room.lengths { each.length.verdict == :matched })
      and every door in room.doors {
        door.offset.verdict == :matched
          and door.width.verdict == :matched
          and door.depth.verdict == :matched
      }
  }
}

pub fn Plan.is_settled(self) -> Bool {
  claim result == leaves_nothing_open(self)

  @room_overlaps.is_empty()
    and @door_overlaps.is_empty()
    and @rooms.all(room => room.status == :resolved and room.conflicts() == 0)
}
