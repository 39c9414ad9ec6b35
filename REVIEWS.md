# Reviews

## 2027-01-09, at d5b38c5

I tried wet cable beside each kind of event and at both ends, with pulses of 100 to 10,000 ns, both on hand-written traces and on ones from a separate simulator with noise and a smeared pulse. I also tried a stretch's edges, about 50 tables of poles, odd headers, files cut short or given twice, the page's own downloads, pasting into the grid, Undo, two tabs, full storage, 300,000 points, and 20,000 random traces. The simulated, largest and random traces went through the page's rules built as a command, and not through a browser. Nothing panicked or was slow, and I found no fault in a stretch's arithmetic.

Each bug below was seen on the page. The inputs are these:

- **The long trace** is the ticket's: 25,000 points, one a meter from 0, at −15 − 0.0002x dB to four decimals, and −35 dB from 18,000 m on. Its header says "Pulse width: 1000 ns". Its poles are "Pole,Distance (m),Coil (m)" with A,0,0; B,5000,200; C,10000,0; D,15000,0; E,20000,0.
- **Wet** cable falls by an extra 0.0003 dB a meter and stays that much lower, as in the ticket. That's 0.5 dB/km in all, a tenth of what README.md calls a tail.
- **A connector** lowers the trace by its loss from its distance on, and adds its spike to the first 102 samples.
- **The short trace** is `hand_made_trace()` in page_helpers.tests, whose light stops at 1,200 m.

### Bugs, worst first

1. **Wet cable before the end puts the break 4 km too near, and makes a whole fiber broken.**
   - Input: the long trace, wet from 14,000 to 18,000 m.
   - Right: "Break 2,800 m past D" and a total of 4.80 dB, as the page says at 100 ns. The trace is lit and smooth up to 18,000 m. With E at 17,800 m, the fiber is whole.
   - Seen: "Break 3,847 m past C", which is 3,953 m short, and "Search from 3,767 m past C to 2,698 m past D", which leaves the break out. The total is 2.81 dB. With E at 17,800 m, it gives the same break. The stretch from 14,500 to 17,500 is refused, as running into the break.
   - With the simulator's smeared pulse and little noise, the break was 3.9 km short too, though inside a 4 km search. At 300 ns, an extra 1 dB/km on the last kilometer moved the end by 976 m.

2. **A spike with a real loss is dismissed as a ghost, and other losses near wet cable are far outside their margins.**
   - Input: the long trace, wet from 8,000 to 12,000 m, with connectors at 3,300 m (0.30 dB, a 14 dB spike) and 6,600 m (0.22 dB, a 3 dB spike).
   - Right: a connector of 0.22 dB at 6,600 m, as the page says when the cable is dry. It has 1.2 km of clear, dry fiber after it, and the spec says that such a spike is never a ghost.
   - Seen: "Ghost", "0.00 ± 0.01 dB" and "It takes no light, so there's nothing here to visit."
   - With only a 0.40 dB splice at 6,600 m, the page gives "0.20 ± 0.01 dB", so a splice that's over the limit isn't marked "high". The simulator's traces showed both.
   - With no events at all, at 3,000 ns, the total is 5.53 dB and should be 4.80.

3. **Wet cable after a connector is taken for its blind stretch, so a good connector fails and the cable can't be measured.**
   - Input: the long trace, wet from 8,000 to 12,000 m, with a connector at 8,000 m (0.30 dB, a 5 dB spike).
   - Right: 0.30 dB, and from 8,500 to 11,500 "It loses 1.50 dB, at 0.500 dB/km", as the page says at 100 and 300 ns. README.md says that a tail slower than 5 dB/km is read as fiber.
   - Seen: "Its spike blinds the receiver for 4,358 m", "1.50 ± 0.01 dB" and "That's over the 0.75 dB that TIA-568 allows." The stretch is refused. The simulator's traces showed it too, and so did an extra 1 dB/km at 300 ns.

4. **A row of totals with one more word becomes a pole, and a whole fiber is called broken.**
   - Input: the short trace, and "Pole,Span (m),Coil (m)" with A,0,0; B,500,50; C,650,0; Total (m),1150,50.
   - Right: "The fiber is whole", as when the row says "Total". README.md says that a row of totals is pointed out and left out.
   - Seen: no warning, "4 poles along 2,300 m, with 100 m in coils", and "Break at C". With distances and a last row of "Route total,1150,50", it's "Break in the coil at Route total".

5. **Ditto marks in the notes lose a pole and its coil, with no warning.**
   - Input: the short trace, and tab-separated columns "Pole", "Distance (m)", "Coil (m)" and "Note". The rows are A,0,0,Wood; B,500,50,"; C,1000,100,"; D,1500,0; E,2000,0. The notes of B and C are each one `"`.
   - Right: five poles and "Break 50 m past C", as without the notes, or else a warning.
   - Seen: "4 poles along 2,000 m, with 50 m in coils" and "Break 650 m past B", which is 100 m too far. C's row has become B's note.
   - One inch mark, as in the note `2" riser`, has the whole table refused: "Line 3 can't be split into cells."

6. **A comment under a trace's headings makes it lose their unit.**
   - Input: the short trace under "Distance (ft),Level (dB)", and then the line "# Tested by Ann, north crew".
   - Right: feet, and "The fiber ends at 365.8 m", as without the comment. README.md says that the first column's heading gives the unit.
   - Seen: "800 points in meters" in the dialog, and "The fiber ends at 1,200 m".

7. **Poles that are named like "SUM-1" are left out as totals.**
   - Input: the short trace, and "Pole,Distance (m),Coil (m)" with ELM-1,0,0; ELM-2,500,50; SUM-1,1000,0; SUM-2,2000,0.
   - Right: four poles, and "Break 150 m past SUM-1". Neither row adds anything up.
   - Seen: rows 4 and 5 are each "left out, as a total", and then "The fiber outruns the route". If every pole is named so, it's "There are no poles here."

8. **A stretch between two poles of the same name is said to be in one place.**
   - Input: the short trace, the poles Hut,0,0; Handhole,450,0; Handhole,750,0; End,2000,0, and the stretch from 450 to 750.
   - Right: two places, since they're 300 m apart.
   - Seen: "The whole stretch is at Handhole."

### For the owner to decide

README.md names these gaps. I tried each, and each could hurt a user.

- **One click can turn a break into "The fiber is whole".** Take the short trace, with A,0,0; B,500,50; C,1000,0; D,1250,0. It's "Break 150 m past C", and the break's close-up suggests a tie to D. After "Tie", the fiber is whole, with no warning but a slack of −7.69%. The tie is kept for later traces. Should a slack so far below zero get a warning?
- **The slack starts at 0, and the verdict doesn't say so.** With the short trace and A,0,0; B,500,50; C,1150,0, the fiber is whole. With the usual 2%, it's "Break 627 m past B".
- **On a noisy trace, a wet length can't be measured from end to end.** With 0.02 dB of noise, the long trace that's wet from 8,000 to 12,000 m gets false splices at 8,201 and 11,598 m, and that stretch is refused. So is any section with a real splice in it, or one that starts at 0, though an acceptance sheet may ask for those.
- **A short stretch's rate has no margin.** On dry 0.2 dB/km fiber that's 9 dB above the noise, stretches of 100 and 200 m read from 0.034 to 0.415 dB/km. An unlisted step of 0.035 dB made 400 m read 0.331 dB/km. Either could pass for wet cable.
- **A sound fiber can be given a break's verdict, in the same words as a real one.** I saw it with padding straight after lit fiber, and with a 14 dB splitter whose far end has no spike.
- **A real break can go unnamed.** With the fiber 3.4 dB above the noise, it's "The light fades into the noise". At 60 m with a 100 ns pulse, it's "No fiber shows past the launch", and the advice is to check the launch lead.
