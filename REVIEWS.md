# Reviews

## 2027-01-09, at d6cd8f6
Three bugs: two in the advice, and one in speed. In the notes below, `;` stands for a new line.

**Tried, with nothing else found:**
- About 55,000 drawn rooms, with and without juts and slips, at tolerances of 1 to 25 mm: cupboards,
  corridors, barns, turrets, bow windows, exact L, T and U shapes, and straight corners. In 8,000 of
  them I followed the advice, some with `--tape 5000`. No honest length conflicted, and no room was
  resolved to a wrong shape unless a slip had passed for a good length.
- 3,800 honest houses, with loops of doors, archways, doors hard against a corner, and rooms that
  have only their walls. No door was blamed.
- 2,500 sets of nonsense notes, with lengths and tolerances from 1 to 1,000,000. None panicked.
- Odd values for `--tape`. Notes that are cut short, doubled, not UTF-8, behind a link or in a pipe.
  The program's own output as notes, and a full disk. Saving oddly commented notes from Python.

### Bugs, worst first
**1. It says that nothing is left to measure, when clear diagonals would resolve the room.**

    room t A B C D E F G H; wall A B 1250; wall B C 1000; wall C D 1250; wall D E 2500;
    wall E F 2750; wall F G 6000; wall G H 2750; wall A H 2500; diagonal A G 3717; diagonal D F 3717;
    blocked B G; blocked B H; blocked C E; blocked C F; blocked C G; blocked B F

This is a room of 6 m by 2.75 m with an alcove, where A and D jut. The notes come of starting from
its walls and following two rounds of advice. Each blocked diagonal runs through a wall.
- *Right:* more diagonals to try. A-C, A-D, A-F, B-D and D-G are all clear and unmeasured, and adding
  `diagonal A D 1000; diagonal A C 1601; diagonal A F 4451` resolves it at 17.75 m². SPEC.md promises
  the next measurements worth taking.
- *It did:* "nothing is left to measure, unless a blocked diagonal can be cleared", which would mean
  pulling down a wall. NOTES.md says that only diagonals in sight in the shape shown are listed, but
  that shape is a wrong guess, and the text has no such caution. Adding `juts A D` brings the advice
  back, but nothing suggests that.
- It's commoner with `--tape 5000`. Of 300 rooms with a chimney breast and no `juts` line, 14 ran out
  of advice though they'd be resolved by diagonals that were within reach, both in fact and as shown.
  With a `juts` line, none did.

**2. Two slips in a room of 16 corners take two minutes.**

    room r A B C D E F G H I J K L M N O P; wall A B 1473; wall B C 458; wall C D 2495; wall D E 448;
    wall E F 1655; wall F G 1707; wall G H 231; wall H I 2345; wall I J 234; wall J K 1585;
    wall K L 1346; wall L M 564; wall M N 3171; wall N O 597; wall O P 1186; wall A P 5452;
    diagonal C M 7053; diagonal F L 5577; diagonal A G 5917; diagonal J L 1989; diagonal A M 7429;
    diagonal B E 2536; diagonal E K 5724; diagonal A I 7135; diagonal E I 4416; diagonal J P 5881;
    diagonal E M 6023; diagonal E G 2350; diagonal J N 4949; diagonal B J 5782; diagonal C N 6500;
    diagonal A L 6965; diagonal M O 3235; diagonal G P 6846

This is a room with three recesses or chimney breasts. F-G should be 1616, and J-K 1496.
- *Right:* an answer in seconds. With those two put right it takes 0.4 s, and README.md only warns of
  long waits from 20 corners up.
- *It did:* nothing for 124 s on an idle machine, and then asked for all 34 lengths again. Of 12 such
  rooms with three slips, 4 took one to two minutes, with several running at once.

**3. It says that only a smaller tolerance would help, when that can't and a longer tape would.** Run
this L-shaped room with `--tape 5000`:

    room L A B C D E F; wall A B 2000; wall B C 1500; wall C D 4500; wall D E 6000; wall E F 2500;
    wall F A 4500; juts A; diagonal A C 2500; diagonal A D 2915

- *Right:* advice that blames the tape. Adding `diagonal A E 5148` resolves the room. Adding B-D
  (4743) doesn't, even with `tolerance 1`.
- *It did:* "B-D  it may help a little; if not, only a smaller tolerance would". It says the same
  without `--tape`, given `blocked A E; blocked D F`.

### For the owner to decide
1. **Should the optional check cover every length?** One check leaves parts of a larger room
   unchecked, and then no more is offered. In the example's parlor, write E-F as 3412 for 3142, and
   take the check that it asks for (`diagonal B F 6731`). It gives 17.69 m² for 17.43, with no advice
   and exit status 0. Measuring any wall twice also ends the offer: a 4000 by 3000 room with
   `diagonal A C 5400` and two readings of A-B gets no check, though nothing checks that diagonal.
2. **Should the text say when "unless the tape is longer" rests on a guess?** README.md says that the
   distance is an estimate, but the text is flat. With `--tape 5000`, walls of 3392, 3855, 3345 and
   3886 get "no other length would help", though `diagonal A C 4790` resolves the room. That befell 30
   of 300 crooked four-walled rooms with sides of about 2.5 to 4.5 m.
3. **Should `--tape 5m --tape 5000` be refused?** It's accepted, as NOTES.md says, but the ticket
   calls any bad value a wrong option.
