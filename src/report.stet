// Writes a plan for people to read.
import unicode
import ./exact { Checked }
import ./plan { Plan, RoomPlan }

fn square_meters(mm2: Int) -> Text {
  hundredths = (mm2 + 5000) / 10_000
  "{hundredths / 100}.{(hundredths % 100).zero_pad(2)} m²"
}

// The first column is a name, and the next two are numbers.
fn indented_table(rows: [List<Text>]) -> Text {
  unicode.format_table(rows, [:left, :right, :right]).lines().map(line => "  {line}\n").join("")
}

fn length_row(take name: Text, length: Checked, line: Int) -> List<Text> {
  calculated = length.calculated_mm.map(mm => "{mm}") else "-"
  var row: List<Text> = [name, "{length.recorded_mm}", calculated]
  if length.verdict == :conflicting { row.push("CONFLICTING (line {line})") }
  row
}

fn room_text(room: RoomPlan) -> Text {
  area = square_meters(room.area_mm2)
  var text = match room.reason {
    none => "{room.name}: {area}\n"
    some(reason) => "{room.name}: UNRESOLVED, as {reason}\n  One possible shape, of {area}:\n"
  }

  var corners: List<List<Text>> = [["corner", "x", "y"]]
  for corner in room.corners {
    corners.push([corner.name, "{corner.at.x}", "{corner.at.y}"])
  }

  text.add(indented_table(corners))

  var lengths: List<List<Text>> = [["length", "recorded", "calculated"]]
  for each in room.lengths {
    lengths.push(length_row("{each.start}-{each.end}", each.length, each.line))
  }

  if lengths.size > 1 { text.add(indented_table(lengths)) }
  text
}

pub fn text(plan: Plan) -> Text {
  resolved = plan.rooms.count(room => room.status == :resolved)
  conflicts = plan.rooms.sum(room => room.conflicts())
  summary = """
    Resolved: {resolved} of {plan.rooms.size.with_noun("room", "rooms")}, with {square_meters(plan.resolved_area_mm2)} of floor.
    Conflicting: {conflicts.with_noun("length", "lengths")}, at a tolerance of {plan.tolerance_mm} mm.
    """

  plan.rooms.map(room => "{room_text(room)}\n").join("") + summary + "\n"
}
