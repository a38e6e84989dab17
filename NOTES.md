# Notes

## Open questions about the spec
- **Does a corner-to-corner distance always lie inside the room?** We assume so, since a tape can't
  pass through a wall. Otherwise almost any triangle could also be folded over into the room, and
  few crooked rooms would be resolved by triangles alone.
- **When are two shapes different?** Every tape has some slack, so there's always a range of shapes.
  We count two as different if a corner moves by more than ten tolerances, or by 1% of the room's
  longest span if that's more.
- **What is the tape tolerance?** The spec gives no number. It's 5 mm unless the notes say otherwise.

## Rules that must always hold
1. Every length that I wrote down is matched by the plan within the tolerance, or is listed as
   conflicting.
2. If my measurements allow a room more than one shape, it's marked unresolved.
3. My measurements come back exactly as I wrote them, in whole millimeters, and my notes are never
   changed.
4. A rectangular room has the corners and the area that the old reader gave it.
5. Rooms that share a door meet at that door, or the door is listed as conflicting.
6. An unresolved room always tells me what to measure next, or says that nothing would help.
