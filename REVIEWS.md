# Reviews

## 2027-01-09, at d6cd8f6
Three bugs: two in the advice, and one in speed. In the notes below, `;` stands for a new line.

**Tried, with nothing else found:**
- About 55,000 drawn rooms, with and without juts and slips, at tolerances of 1 to 25 mm: cupboards,
  corridors, barns, turrets, bow windows, exact L, T and U shapes, and straight corners. In 8,000 of
  them I followed the advice, some with `--tape 5000`. No honest length conflicted, and no room was
  resolved to a wrong shape unless a slip had passed for a good length.
- 3,800 honest houses, with loops of doors, archways, doors hard against a corner, and rooms that
  have only their walls. No door was blamed.
- 2,500 sets of nonsense notes, with lengths and tolerances from 1 to 1,000,000. None panicked.
- Odd values for `--tape`. Notes that are cut short, doubled, not UTF-8, behind a link or in a pipe.
  The program's own output as notes, and a full disk. Saving oddly commented notes from Python.

### Bugs, worst first
**1. It says that nothing is left to measure, when clear diagonals would resolve the room.**

    room t A B C D E F G H; wall A B 1250; wall B C 1000; wall C D 1250; wall D E 2500;
    wall E F 2750; wall F G 6000; wall G H 2750; wall A H 2500; diagonal A G 3717; diagonal D F 3717;
    blocked B G; blocked B H; blocked C E; blocked C F; blocked C G; blocked B F

This is a room of 6 m by 2.75 m with an alcove, where A and D jut. The notes come of starting from
its walls and following two rounds of advice. Each blocked diagonal runs through a wall.
- *Right:* more diagonals to try. A-C, A-D, A-F, B-D and D-G are all clear and unmeasured, and adding
  `diagonal A D 1000; diagonal A C 1601; diagonal A F 4451` resolves it at 17.75 m². SPEC.md promises
  the next measurements worth taking.
- *It did:* "nothing is left to measure, unless a blocked diagonal can be cleared", which would mean
  pulling down a wall. NOTES.md says that only diagonals in sight in the shape shown are listed, but
  that shape is a wrong guess, and the text has no such caution. Adding `juts A D` brings the advice
  back, but nothing suggests that.
- It's commoner with `--tape 5000`. Of 300 rooms with a chimney breast and no `juts` line, 14 ran out
  of advice though they'd be resolved by diagonals that were within reach, both in fact and as shown.
  With a `juts` line, none did.

**2. Two slips in a room of 16 corners take two minutes.**

    room r A B C D E F G H I J K L M N O P; wall A B 1473; wall B C 458; wall C D 2495; wall D E 448;
    wall E F 1655; wall F G 1707; wall G H 231; wall H I 2345; wall I J 234; wall J K 1585;
    wall K L 1346; wall L M 564; wall M N 3171; wall N O 597; wall O P 1186; wall A P 5452;
    diagonal C M 7053; diagonal F L 5577; diagonal A G 5917; diagonal J L 1989; diagonal A M 7429;
    diagonal B E 2536; diagonal E K 5724; diagonal A I 7135; diagonal E I 4416; diagonal J P 5881;
    diagonal E M 6023; diagonal E G 2350; diagonal J N 4949; diagonal B J 5782; diagonal C N 6500;
    diagonal A L 6965; diagonal M O 3235; diagonal G P 6846

This is a room with three recesses or chimney breasts. F-G should be 1616, and J-K 1496.
- *Right:* an answer in seconds. With those two put right it takes 0.4 s, and README.md only warns of
  long waits from 20 corners up.
- *It did:* nothing for 124 s on an idle machine, and then asked for all 34 lengths again. Of 12 such
  rooms with three slips, 4 took one to two minutes, with several running at once.

**3. It says that only a smaller tolerance would help, when that can't and a longer tape would.** Run
this L-shaped room with `--tape 5000`:

    room L A B C D E F; wall A B 2000; wall B C 1500; wall C D 4500; wall D E 6000; wall E F 2500;
    wall F A 4500; juts A; diagonal A C 2500; diagonal A D 2915

- *Right:* advice that blames the tape. Adding `diagonal A E 5148` resolves the room. Adding B-D
  (4743) doesn't, even with `tolerance 1`.
- *It did:* "B-D  it may help a little; if not, only a smaller tolerance would". It says the same
  without `--tape`, given `blocked A E; blocked D F`.

### For the owner to decide
1. **Should the optional check cover every length?** One check leaves parts of a larger room
   unchecked, and then no more is offered. In the example's parlor, write E-F as 3412 for 3142, and
   take the check that it asks for (`diagonal B F 6731`). It gives 17.69 m² for 17.43, with no advice
   and exit status 0. Measuring any wall twice also ends the offer: a 4000 by 3000 room with
   `diagonal A C 5400` and two readings of A-B gets no check, though nothing checks that diagonal.
2. **Should the text say when "unless the tape is longer" rests on a guess?** README.md says that the
   distance is an estimate, but the text is flat. With `--tape 5000`, walls of 3392, 3855, 3345 and
   3886 get "no other length would help", though `diagonal A C 4790` resolves the room. That befell 30
   of 300 crooked four-walled rooms with sides of about 2.5 to 4.5 m.
3. **Should `--tape 5m --tape 5000` be refused?** It's accepted, as NOTES.md says, but the ticket
   calls any bad value a wrong option.

## 2027-01-09, second look, at 376bd0d
The first review mostly tried lone rooms and honest houses, so this one tried houses with slips. Three
more bugs, each in what's said about a loop of doors with one misread offset. All three exit with 1.
The code is the same, so the bugs above are still open. Again, `;` stands for a new line.

**Tried, with nothing else found:**
- 2,100 drawn houses with one misread door, and 3,000 honest ones, with L, T and U shapes, juts,
  missing walls, and rooms in any order. No good door was said to run past its wall. No honest house
  had an overlap, or a firm room out of place. The rates below come from 7,500 more.
- 200 houses of up to 30 rooms, most with many slips, clockwise rooms or doors taken from the wrong
  corner. Each took under a second.
- A separate search for a second shape in 8,077 resolved rooms, some with a slip. It found none, though
  it did for 66 of 81 rooms that were marked as folding or loose.
- Walls with an extra zero, diagonals in centimeters, round rooms of up to 60 corners, 2,000 readings
  of one wall, and 20,000 rooms. The slowest took 17 s.
- Running it through a link, with an empty or hostile Python environment, and beside another
  notebook.py.

### Bugs, worst first
**4. It says that good doors don't line up, and never names the misread one.**

    room hall A B C D; wall A B 1300; wall B C 3400; wall C D 1300; wall D A 3400;
    diagonal A C 3640; diagonal B D 3640; door a B C 1000 800 200; door b B C 2300 800 200;
    room parlor A B C D; wall A B 3400; wall B C 3800; wall C D 3400; wall D A 3800;
    diagonal A C 5099; diagonal B D 5099; door c B A 400 800 200; door d A B 200 800 200;
    room larder A B C D; wall A B 1200; wall B C 1500; wall C D 1200; wall D A 1500;
    diagonal A C 1921; diagonal B D 1921; door e C B 200 800 200; door b A B 300 800 200;
    door d D C 250 800 200;
    room dairy A B C D; wall A B 1500; wall B C 2000; wall C D 1500; wall D A 2000;
    diagonal A C 2500; diagonal B D 2500; door c D A 400 800 200; door e A B 200 800 200;
    door a B C 200 800 200

The only slip is the larder's `door d D C 250`, which should be 200.
- *Right:* advice that names d, since putting it right gives exit status 0. Doors a, b and e do line
  up: with c and d left out, all three are placed and it exits with 0.
- *It did:* "door e  measure it again, as it doesn't line up with b, a, or with the rooms between",
  and nothing else. Those doors and rooms are all exact, so measuring them again gets the family
  nowhere.
- With one offset out by 50 to 100 mm, this befell 39 of the 1,394 fully measured houses that got a
  conflict. If a room has only its walls, I saw it with a slip of 500 mm.

**5. It says that no length would help, when measuring a door again would.**

    room barn A B C D; wall A B 5700; wall B C 4500; wall C D 5700; wall D A 4500;
    diagonal A C 7262; diagonal B D 7262; door a D C 3300 800 200; door b B C 200 800 200;
    room hall A B C D E F; wall A B 1200; wall B C 5100; wall C D 7100; wall D E 2100; wall E F 5900;
    wall F A 3000; diagonal A C 5239; diagonal B F 3231; diagonal C E 7404; diagonal C F 2419;
    diagonal D F 6263; door a F E 1800 800 200; door c A B 400 800 200;
    room larder A B C D; wall A B 1500; wall B C 1200; wall C D 1500; wall D A 1200;
    diagonal A C 1921; diagonal B D 1921; door b D C 200 800 200; door c B C 100 800 200

The only slip is the hall's `door c A B 400`, which should be 300.
- *Right:* advice to measure the loop's doors again. With c put right, all three rooms are resolved
  and it exits with 0. SPEC.md promises the next measurements worth taking.
- *It did:* the hall is unresolved, "as its doors only fit if it's bent", no length conflicts, and the
  only advice is "no other length would help, unless the tolerance is smaller". Taking that hint with
  `tolerance 4` gives exit status 0 with the slip still in.
- This befell 18 of 3,000 fully measured houses with one offset out by 50 to 100 mm.

**6. A position that depends on a loop that doesn't close isn't marked provisional.**

    room hall A B C D; wall A B 6200; wall B C 1500; wall C D 6200; wall D A 1500;
    door a A B 1000 800 200; door b A B 4200 800 200;
    room kitchen A B C D; wall A B 3000; wall B C 4000; wall C D 3000; wall D A 4000;
    diagonal A C 5000; diagonal B D 5000; door a D C 1000 800 200; door c B C 1500 800 200;
    room parlor A B C D; wall A B 3000; wall B C 4000; wall C D 3000; wall D A 4000;
    diagonal A C 5000; diagonal B D 5000; door b D C 1000 800 200; door c A D 1000 800 200

The only slip is the kitchen's `door c B C 1500`, which should be 1000.
- *Right:* the parlor is provisional. README.md says that a position is, if it depends "on a loop of
  doors that doesn't close". Both of the hall's doors are in one wall, so no shape of the hall could
  close this loop.
- *It did:* it says that b doesn't line up with a and c, yet places the parlor by c, 500 mm out, with
  no mark and `"is_position_firm":true`. Giving the hall `diagonal B D 6379` makes it provisional.

### For the owner to decide
4. **Should an outvoted reading stay outvoted when a room has a third slip?** README.md invites adding
   a line and keeping the old one. In this 4000 by 3000 room, two slips were settled that way, and then
   B-D is misread. Both old slips are shown as matched, and the four good readings as CONFLICTING.
   NOTES.md allows it, as lengths are then kept in the order of the notes.

       room k A B C D; wall A B 4100; wall B C 3090; wall C D 4000; wall D A 3000; wall A B 4000;
       wall A B 4000; wall B C 3000; wall B C 3000; diagonal A C 5000; diagonal B D 5090

5. **Should it say when a door's conflict rests on a guessed shape?** NOTES.md says that such a conflict
   may go away, but the text flatly says "measure it again". Good doors were blamed in 5 of 1,500 honest
   houses in which most rooms had only their walls, and no `juts` line.
6. **Should it point out door names that nearly match?** `Hall` in one room and `hall` in the next
   leave two groups, with no advice and exit status 0. Each door is only shown "with no other side".
7. **Should `notebook.save` notice that the file has changed since it was loaded?** A measurement that
   someone adds by hand in between is lost without a word.
