// Writes a plan for people to read, or as JSON.
import json
import ./columns { Row, has_row, joined, line_up, shows_row }
import ./exact { Checked }
import ./overlaps { DoorOverlap, RoomOverlap }
import ./plan { DoorPlan, JutsPlan, Plan, RoomPlan }

// Whether the text has a row with the length as it was recorded and as it was calculated. That row
// says CONFLICTING just if the length is.
spec fn shows_length(text: [u8], name: [u8], length: Checked, line: Int) -> Bool {
  calculated = if length.calculated_mm is some(mm) { signed_decimal(mm) } else { "-".bytes }
  mark = if length.verdict == :matched { "".bytes } else { "  CONFLICTING (line {line})".bytes }
  has_row(text, name, signed_decimal(length.recorded_mm), calculated + mark)
}

spec fn shows_lengths(text: [u8], room: RoomPlan) -> Bool {
  (every each in room.lengths {
    shows_length(text, "{each.start}-{each.end}", each.length, each.line)
  })
    and every door in room.doors {
      shows_length(text, "{door.name} from {door.start}", door.offset, door.line)
        and shows_length(text, "{door.name} width", door.width, door.line)
        and shows_length(text, "{door.name} depth", door.depth, door.line)
    }
}

spec fn shows_corners(text: [u8], room: RoomPlan) -> Bool {
  every corner in room.corners {
    has_row(text, corner.name, corner.at.x.text(), corner.at.y.text())
  }
}

// Whether the text has all of a room's advice, or else says why there's none.
spec fn shows_advice(text: [u8], room: RoomPlan) -> Bool {
  (every each in room.measure_next {
    has_row(text, room.name, "{each.start}-{each.end}", each.why)
  })
    and (if room.remark is some(:dead_end(why)) { has_row(text, room.name, "-", why.text) })
    and (if room.remark is some(:measure_doors(doors)) {
      has_row(text, room.name, "doors", measure_again(doors))
    })
    and if room.juts is some(juts) and juts.is_conflicting() {
      has_row(text, room.name, "juts", look_again(juts))
    }
}

fn square_meters(mm2: Int) -> Text {
  hundredths = (mm2 + 5000) / 10_000
  "{hundredths / 100}.{(hundredths % 100).zero_pad(2)} m²"
}

test square_meters {
  0          => "0.00 m²"
  3_044_999  => "3.04 m²"
  3_045_000  => "3.05 m²"
  99_995_000 => "100.00 m²"
}

fn heading(room: RoomPlan) -> Text {
  area = square_meters(room.area_mm2)
  group = "group {room.group}{if room.is_position_firm { "" } else { " (position provisional)" }}"
  why = room.reason.map(reason => ", as {reason}") else ""
  var text = match room.status {
    :resolved => "{room.name}: {area}, in {group}\n"
    :unresolved => "{room.name}: UNRESOLVED{why}\n  One possible shape: {area}, in {group}\n"
  }

  if room.old_area_mm2 is some(mm2) { text.add("  The old reader gave {square_meters(mm2)}.\n") }
  text
}

fn corner_table(room: RoomPlan) -> Text {
  claim shows_corners(result, room)

  rows = room.corners.map(corner => {
    Row { first: corner.name, second: corner.at.x.text(), third: corner.at.y.text() }
  })

  line_up([Row { first: "corner", second: "x", third: "y" }] + rows, :numbers)
}

fn length_row(take name: Text, length: Checked, line: Int) -> Row {
  Row {
    first: name,
    second: "{length.recorded_mm}",
    third: length.calculated_mm.map(mm => "{mm}") else "-",
    note: if length.verdict == :conflicting { "  CONFLICTING (line {line})" } else { "" },
  }
}

fn door_rows(door: DoorPlan) -> List<Row> {
  [
    length_row("{door.name} from {door.start}", door.offset, door.line),
    length_row("{door.name} width", door.width, door.line),
    length_row("{door.name} depth", door.depth, door.line),
  ]
}

fn length_table(room: RoomPlan) -> Text {
  claim shows_lengths(result, room)

  own = room.lengths.map(each => length_row("{each.start}-{each.end}", each.length, each.line))
  of_doors = room.doors.map(door => door_rows(door))
  var rows: List<Row> = [Row { first: "length", second: "recorded", third: "calculated" }]
  rows.extend(own)
  rows.extend(of_doors.flat_map(each => each))
  text = if rows.size > 1 { line_up(rows, :numbers) } else { "" }
  prove every i, _ in room.lengths { shows_row(text, own[i]) }

  prove every i, _ in room.doors {
    shows_row(text, of_doors[i][0])
      and shows_row(text, of_doors[i][1])
      and shows_row(text, of_doors[i][2])
  }

  text
}

fn juts_text(juts: JutsPlan) -> Text {
  claim if juts.disagreeing.size > 0 { result.ends_with("  CONFLICTING (line {juts.line})\n") }

  corners = if juts.corners.is_empty() { "none" } else { juts.corners.join(", ") }
  mark = if juts.is_conflicting() { "  CONFLICTING (line {juts.line})" } else { "" }
  "  Juts: {corners}{mark}\n"
}

fn door_text(door: DoorPlan) -> Text {
  leads_to = door.leads_to.map(room => "to {room}") else "with no other side"
  place = match door.opening {
    some(at) => "from ({at.near.x}, {at.near.y}) to ({at.far.x}, {at.far.y})"
    none => "not placed"
  }

  "  Door {door.name}, {leads_to}: {place}\n"
}

fn room_text(room: RoomPlan) -> Text {
  claim if room.status == :resolved {
    result.starts_with("{room.name}: {square_meters(room.area_mm2)}, ")
  } else {
    result.starts_with("{room.name}: UNRESOLVED")
  }

  claim shows_corners(result, room) and shows_lengths(result, room)
  claim if room.juts is some(line) { result.contains(juts_text(line)) }

  doors = joined(room.doors.map(door => door_text(door)))
  juts = room.juts.map(each => juts_text(each)) else ""
  joined([heading(room), corner_table(room), length_table(room), juts, doors, "\n"])
}

fn look_again(juts: JutsPlan) -> Text {
  "look again at {juts.disagreeing.join(", ")}; if the line is right, measure the room again"
}

fn measure_again(doors: [Text]) -> Text {
  "measure {doors.join(", ")} again, as they only fit if it's bent"
}

fn next_rows(room: RoomPlan) -> List<Row> {
  claim every each in room.measure_next {
    result.any(row => row.has_cells(room.name, "{each.start}-{each.end}", each.why))
  }

  claim if room.juts is some(juts) and juts.is_conflicting() {
    result.size > 0 and result[0].has_cells(room.name, "juts", look_again(juts))
  }

  claim if room.remark is some(:dead_end(why)) {
    result.any(row => row.has_cells(room.name, "-", why.text))
  }

  claim if room.remark is some(:measure_doors(doors)) {
    result.size > 0 and result[result.size - 1].has_cells(room.name, "doors", measure_again(doors))
  }

  var rows = List<Row>()
  if room.juts is some(juts) and juts.is_conflicting() {
    rows.push(Row { first: room.name, second: "juts", third: look_again(juts) })
  }

  rows.append(room.measure_next.map(each => {
    Row { first: room.name, second: "{each.start}-{each.end}", third: each.why }
  }))

  if room.remark is some(:dead_end(why)) {
    rows.push(Row { first: room.name, second: "-", third: why.text })
  }

  for door in room.doors {
    why = door.conflict else continue
    rows.push(Row {
      first: room.name,
      second: "door {door.name}",
      third: "measure it again, as {why}",
    })
  }

  if room.remark is some(:measure_doors(doors)) {
    rows.push(Row { first: room.name, second: "doors", third: measure_again(doors) })
  }

  rows
}

fn next_text(plan: Plan) -> Text {
  claim every room in plan.rooms { shows_advice(result, room) }

  by_room = plan.rooms.map(room => next_rows(room))
  rows = by_room.flat_map(each => each)
  text = if rows.is_empty() { "" } else { joined(["Measure next:\n", line_up(rows, :words), "\n"]) }

  prove every room in plan.rooms {
    if room.remark is some(:dead_end(why)) { has_row(text, room.name, "-", why.text) }
  }

  text
}

fn shared_floor_text(overlap: RoomOverlap) -> Text {
  area = square_meters(overlap.area_mm2)
  "  Rooms {overlap.first} and {overlap.second} share {area} of floor.\n"
}

fn shared_wall_text(overlap: DoorOverlap) -> Text {
  doors = "{overlap.first} and {overlap.second}"
  "  Doors {doors}, in {overlap.room}, share {overlap.mm} mm of wall.\n"
}

const overlap_hint =
  "Check which corner each door was measured from, and that corners run counterclockwise."

fn overlaps_text(plan: Plan) -> Text {
  claim every each in plan.room_overlaps { result.contains(shared_floor_text(each)) }
  claim every each in plan.door_overlaps { result.contains(shared_wall_text(each)) }
  claim (result == "") == (plan.room_overlaps.is_empty() and plan.door_overlaps.is_empty())

  lines = plan.room_overlaps.map(each => shared_floor_text(each))
    + plan.door_overlaps.map(each => shared_wall_text(each))
  if lines.is_empty() {
    ""
  } else {
    joined(["Overlaps:\n", joined(lines), "  {overlap_hint}\n\n"])
  }
}

fn summary(plan: Plan) -> Text {
  resolved = plan.rooms.count(room => room.status == :resolved)
  conflicts = plan.rooms.sum(room => room.conflicts())
  """
    Resolved: {resolved} of {plan.rooms.size.with_noun("room", "rooms")}, with {square_meters(plan.resolved_area_mm2)} of floor.
    Conflicting: {conflicts.with_noun("length", "lengths")}, at a tolerance of {plan.tolerance_mm} mm.

    """
}

// The claims on `room_text` say what each room's part shows.
pub fn as_text(plan: Plan) -> Text {
  claim every room in plan.rooms {
    result.contains(room_text(room)) and shows_advice(result, room)
  }

  claim result.contains(overlaps_text(plan)) and result.contains(summary(plan))

  joined(
    plan.rooms.map(room => room_text(room)) + [next_text(plan), overlaps_text(plan), summary(plan)]
  )
}

pub fn as_json(plan: Plan) -> Text {
  claim json.try_decode<Plan>(result)
    == Plan { ..plan, rooms: plan.rooms.map(room => RoomPlan { ..room, remark: none }) }

  // A field that's none is left out.
  json.encode(Plan { ..plan, rooms: plan.rooms.map(room => RoomPlan { ..room, remark: none }) })
}
