// Writes a plan for people to read.
import unicode
import ./exact { Checked }
import ./plan { Plan, RoomPlan }

fn square_meters(mm2: Int) -> Text {
  hundredths = (mm2 + 5000) / 10_000
  "{hundredths / 100}.{(hundredths % 100).zero_pad(2)} m²"
}

const name_and_numbers: List<unicode.Align> = [:left, :right, :right]

fn indented_table(rows: [List<Text>], alignments: [unicode.Align]) -> Text {
  unicode.format_table(rows, alignments).lines().map(line => "  {line}\n").join("")
}

fn length_row(take name: Text, length: Checked, line: Int) -> List<Text> {
  calculated = length.calculated_mm.map(mm => "{mm}") else "-"
  var row: List<Text> = [name, "{length.recorded_mm}", calculated]
  if length.verdict == :conflicting { row.push("CONFLICTING (line {line})") }
  row
}

fn room_text(room: RoomPlan) -> Text {
  area = square_meters(room.area_mm2)
  var text = match room.reason {
    none => "{room.name}: {area}\n"
    some(reason) => "{room.name}: UNRESOLVED, as {reason}\n  One possible shape, of {area}:\n"
  }

  var corners: List<List<Text>> = [["corner", "x", "y"]]
  for corner in room.corners {
    corners.push([corner.name, "{corner.at.x}", "{corner.at.y}"])
  }

  text.add(indented_table(corners, name_and_numbers))

  var lengths: List<List<Text>> = [["length", "recorded", "calculated"]]
  for each in room.lengths {
    lengths.push(length_row("{each.start}-{each.end}", each.length, each.line))
  }

  if lengths.size > 1 { text.add(indented_table(lengths, name_and_numbers)) }
  text
}

fn next_rows(room: RoomPlan) -> List<List<Text>> {
  if room.status == :unresolved and room.measure_next.is_empty() {
    return [[room.name, "-", "no other length would help, unless the tolerance is smaller"]]
  }

  room.measure_next.map(each => [room.name, "{each.start}-{each.end}", each.why])
}

fn next_text(plan: Plan) -> Text {
  rows = plan.rooms.flat_map(room => next_rows(room))
  if rows.is_empty() { "" } else { "Measure next:\n{indented_table(rows, [])}\n" }
}

pub fn text(plan: Plan) -> Text {
  resolved = plan.rooms.count(room => room.status == :resolved)
  conflicts = plan.rooms.sum(room => room.conflicts())
  summary = """
    Resolved: {resolved} of {plan.rooms.size.with_noun("room", "rooms")}, with {square_meters(plan.resolved_area_mm2)} of floor.
    Conflicting: {conflicts.with_noun("length", "lengths")}, at a tolerance of {plan.tolerance_mm} mm.
    """

  plan.rooms.map(room => "{room_text(room)}\n").join("") + next_text(plan) + summary + "\n"
}
