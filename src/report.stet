// Writes a plan for people to read, or as JSON.
import json
import unicode
import ./exact { Checked }
import ./plan { DoorPlan, Plan, RoomPlan }

fn square_meters(mm2: Int) -> Text {
  hundredths = (mm2 + 5000) / 10_000
  "{hundredths / 100}.{(hundredths % 100).zero_pad(2)} m²"
}

const name_and_numbers: List<unicode.Align> = [:left, :right, :right]

fn indented_table(rows: [List<Text>], alignments: [unicode.Align]) -> Text {
  unicode.format_table(rows, alignments).lines().map(line => "  {line}\n").join("")
}

fn length_row(take name: Text, length: Checked, line: Int) -> List<Text> {
  calculated = length.calculated_mm.map(mm => "{mm}") else "-"
  var row: List<Text> = [name, "{length.recorded_mm}", calculated]
  if length.verdict == :conflicting { row.push("CONFLICTING (line {line})") }
  row
}

fn door_text(door: DoorPlan) -> Text {
  leads_to = door.leads_to.map(room => "to {room}") else "with no other side"
  place = match door.opening {
    some(at) => "from ({at.near.x}, {at.near.y}) to ({at.far.x}, {at.far.y})"
    none => "not placed"
  }

  "  Door {door.name}, {leads_to}: {place}\n"
}

fn room_text(room: RoomPlan) -> Text {
  area = square_meters(room.area_mm2)
  group = "group {room.group}{if room.is_position_firm { "" } else { " (position provisional)" }}"
  var text = match room.reason {
    none => "{room.name}: {area}, in {group}\n"
    some(reason) =>
      "{room.name}: UNRESOLVED, as {reason}\n  One possible shape: {area}, in {group}\n"
  }

  if room.old_area_mm2 is some(mm2) { text.add("  The old reader gave {square_meters(mm2)}.\n") }

  var corners: List<List<Text>> = [["corner", "x", "y"]]
  for corner in room.corners {
    corners.push([corner.name, "{corner.at.x}", "{corner.at.y}"])
  }

  text.add(indented_table(corners, name_and_numbers))

  var lengths: List<List<Text>> = [["length", "recorded", "calculated"]]
  for each in room.lengths {
    lengths.push(length_row("{each.start}-{each.end}", each.length, each.line))
  }

  for door in room.doors {
    lengths.push(length_row("{door.name} from {door.start}", door.offset, door.line))
    lengths.push(length_row("{door.name} width", door.width, door.line))
    lengths.push(length_row("{door.name} depth", door.depth, door.line))
  }

  if lengths.size > 1 { text.add(indented_table(lengths, name_and_numbers)) }
  for door in room.doors { text.add(door_text(door)) }
  text
}

fn next_rows(room: RoomPlan) -> List<List<Text>> {
  var rows: List<List<Text>> =
    room.measure_next.map(each => [room.name, "{each.start}-{each.end}", each.why])
  if room.status == :unresolved and rows.is_empty() {
    rows.push([room.name, "-", "no other length would help, unless the tolerance is smaller"])
  }

  for door in room.doors {
    if door.conflict is some(why) {
      rows.push([room.name, "door {door.name}", "measure it again, as {why}"])
    }
  }

  rows
}

fn next_text(plan: Plan) -> Text {
  rows = plan.rooms.flat_map(room => next_rows(room))
  if rows.is_empty() { "" } else { "Measure next:\n{indented_table(rows, [])}\n" }
}

pub fn as_text(plan: Plan) -> Text {
  resolved = plan.rooms.count(room => room.status == :resolved)
  conflicts = plan.rooms.sum(room => room.conflicts())
  summary = """
    Resolved: {resolved} of {plan.rooms.size.with_noun("room", "rooms")}, with {square_meters(plan.resolved_area_mm2)} of floor.
    Conflicting: {conflicts.with_noun("length", "lengths")}, at a tolerance of {plan.tolerance_mm} mm.
    """

  plan.rooms.map(room => "{room_text(room)}\n").join("") + next_text(plan) + summary + "\n"
}

pub fn as_json(plan: Plan) -> Text {
  claim json.try_decode<Plan>(result) == plan

  json.encode(plan)
}
