# Reviews

Bugs 1 to 4, 9 and 10 have since been fixed, and are now tests. The others are open.

## 2027-01-09, at d5b38c5

I tried wet cable beside each kind of event and at both ends, with pulses of 100 to 10,000 ns, both on hand-written traces and on ones from a separate simulator with noise and a smeared pulse. I also tried a stretch's edges, about 50 tables of poles, odd headers, files cut short or given twice, the page's own downloads, pasting into the grid, Undo, two tabs, full storage, 300,000 points, and 20,000 random traces. The simulated, largest and random traces went through the page's rules built as a command, and not through a browser. Nothing panicked or was slow, and I found no fault in a stretch's arithmetic.

Each bug below was seen on the page. The inputs are these:

- **The long trace** is the ticket's: 25,000 points, one a meter from 0, at −15 − 0.0002x dB to four decimals, and −35 dB from 18,000 m on. Its header says "Pulse width: 1000 ns". Its poles are "Pole,Distance (m),Coil (m)" with A,0,0; B,5000,200; C,10000,0; D,15000,0; E,20000,0.
- **Wet** cable falls by an extra 0.0003 dB a meter and stays that much lower, as in the ticket. That's 0.5 dB/km in all, a tenth of what README.md calls a tail.
- **A connector** lowers the trace by its loss from its distance on, and adds its spike to the first 102 samples.
- **The short trace** is `hand_made_trace()` in page_helpers.tests, whose light stops at 1,200 m.

### Bugs, worst first

1. **Wet cable before the end puts the break 4 km too near, and makes a whole fiber broken.**
   - Input: the long trace, wet from 14,000 to 18,000 m.
   - Right: "Break 2,800 m past D" and a total of 4.80 dB, as the page says at 100 ns. The trace is lit and smooth up to 18,000 m. With E at 17,800 m, the fiber is whole.
   - Seen: "Break 3,847 m past C", which is 3,953 m short, and "Search from 3,767 m past C to 2,698 m past D", which leaves the break out. The total is 2.81 dB. With E at 17,800 m, it gives the same break. The stretch from 14,500 to 17,500 is refused, as running into the break.
   - With the simulator's smeared pulse and little noise, the break was 3.9 km short too, though inside a 4 km search. At 300 ns, an extra 1 dB/km on the last kilometer moved the end by 976 m.

2. **A spike with a real loss is dismissed as a ghost, and other losses near wet cable are far outside their margins.**
   - Input: the long trace, wet from 8,000 to 12,000 m, with connectors at 3,300 m (0.30 dB, a 14 dB spike) and 6,600 m (0.22 dB, a 3 dB spike).
   - Right: a connector of 0.22 dB at 6,600 m, as the page says when the cable is dry. It has 1.2 km of clear, dry fiber after it, and the spec says that such a spike is never a ghost.
   - Seen: "Ghost", "0.00 ± 0.01 dB" and "It takes no light, so there's nothing here to visit."
   - With only a 0.40 dB splice at 6,600 m, the page gives "0.20 ± 0.01 dB", so a splice that's over the limit isn't marked "high". The simulator's traces showed both.
   - With no events at all, at 3,000 ns, the total is 5.53 dB and should be 4.80.

3. **Wet cable after a connector is taken for its blind stretch, so a good connector fails and the cable can't be measured.**
   - Input: the long trace, wet from 8,000 to 12,000 m, with a connector at 8,000 m (0.30 dB, a 5 dB spike).
   - Right: 0.30 dB, and from 8,500 to 11,500 "It loses 1.50 dB, at 0.500 dB/km", as the page says at 100 and 300 ns. README.md says that a tail slower than 5 dB/km is read as fiber.
   - Seen: "Its spike blinds the receiver for 4,358 m", "1.50 ± 0.01 dB" and "That's over the 0.75 dB that TIA-568 allows." The stretch is refused. The simulator's traces showed it too, and so did an extra 1 dB/km at 300 ns.

4. **A row of totals with one more word becomes a pole, and a whole fiber is called broken.**
   - Input: the short trace, and "Pole,Span (m),Coil (m)" with A,0,0; B,500,50; C,650,0; Total (m),1150,50.
   - Right: "The fiber is whole", as when the row says "Total". README.md says that a row of totals is pointed out and left out.
   - Seen: no warning, "4 poles along 2,300 m, with 100 m in coils", and "Break at C". With distances and a last row of "Route total,1150,50", it's "Break in the coil at Route total".

5. **Ditto marks in the notes lose a pole and its coil, with no warning.**
   - Input: the short trace, and tab-separated columns "Pole", "Distance (m)", "Coil (m)" and "Note". The rows are A,0,0,Wood; B,500,50,"; C,1000,100,"; D,1500,0; E,2000,0. The notes of B and C are each one `"`.
   - Right: five poles and "Break 50 m past C", as without the notes, or else a warning.
   - Seen: "4 poles along 2,000 m, with 50 m in coils" and "Break 650 m past B", which is 100 m too far. C's row has become B's note.
   - One inch mark, as in the note `2" riser`, has the whole table refused: "Line 3 can't be split into cells."

6. **A comment under a trace's headings makes it lose their unit.**
   - Input: the short trace under "Distance (ft),Level (dB)", and then the line "# Tested by Ann, north crew".
   - Right: feet, and "The fiber ends at 365.8 m", as without the comment. README.md says that the first column's heading gives the unit.
   - Seen: "800 points in meters" in the dialog, and "The fiber ends at 1,200 m".

7. **Poles that are named like "SUM-1" are left out as totals.**
   - Input: the short trace, and "Pole,Distance (m),Coil (m)" with ELM-1,0,0; ELM-2,500,50; SUM-1,1000,0; SUM-2,2000,0.
   - Right: four poles, and "Break 150 m past SUM-1". Neither row adds anything up.
   - Seen: rows 4 and 5 are each "left out, as a total", and then "The fiber outruns the route". If every pole is named so, it's "There are no poles here."

8. **A stretch between two poles of the same name is said to be in one place.**
   - Input: the short trace, the poles Hut,0,0; Handhole,450,0; Handhole,750,0; End,2000,0, and the stretch from 450 to 750.
   - Right: two places, since they're 300 m apart.
   - Seen: "The whole stretch is at Handhole."

### For the owner to decide

README.md names these gaps. I tried each, and each could hurt a user.

- **One click can turn a break into "The fiber is whole".** Take the short trace, with A,0,0; B,500,50; C,1000,0; D,1250,0. It's "Break 150 m past C", and the break's close-up suggests a tie to D. After "Tie", the fiber is whole, with no warning but a slack of −7.69%. The tie is kept for later traces. Should a slack so far below zero get a warning?
- **The slack starts at 0, and the verdict doesn't say so.** With the short trace and A,0,0; B,500,50; C,1150,0, the fiber is whole. With the usual 2%, it's "Break 627 m past B".
- **On a noisy trace, a wet length can't be measured from end to end.** With 0.02 dB of noise, the long trace that's wet from 8,000 to 12,000 m gets false splices at 8,201 and 11,598 m, and that stretch is refused. So is any section with a real splice in it, or one that starts at 0, though an acceptance sheet may ask for those.
- **A short stretch's rate has no margin.** On dry 0.2 dB/km fiber that's 9 dB above the noise, stretches of 100 and 200 m read from 0.034 to 0.415 dB/km. An unlisted step of 0.035 dB made 400 m read 0.331 dB/km. Either could pass for wet cable.
- **A sound fiber can be given a break's verdict, in the same words as a real one.** I saw it with padding straight after lit fiber, and with a 14 dB splitter whose far end has no spike.
- **A real break can go unnamed.** With the fiber 3.4 dB above the noise, it's "The light fades into the noise". At 60 m with a 100 ns pulse, it's "No fiber shows past the launch", and the advice is to check the launch lead.

## 2027-01-09, at a079af2

This second review looked where the first didn't, and the bugs above are still open. I tried about 2,700 lines from a simulator of my own: multimode, short, long-haul, coarsely sampled, and with a range far past the end, some also written as rising losses. I also tried rows of splices, single events from a 4 dB gain to an 11 dB loss, dips, negative distances, long pulses on 256,000 points, 20,000 odd traces, and about 65 more tables and headers. Those went through the page's rules built as a command. On the page I tried editing and moving poles, odd numbers in fields, two tabs, 5,000 poles, a long list of events and a phone's width. Nothing panicked or was slow, and 60 mysteries had their break inside the search at every pulse.

Each bug was seen on the page, but for the remarks about simulated traces. The inputs are as above, except that **the pulse is 100 ns** unless it's given, so a connector's spike lasts 10 samples. **The five poles** are "Pole,Distance (m),Coil (m)" with A,0,0; B,500,50; C,1000,0; D,1500,0; E,2000,0.

### Bugs, worst first

9. **A row of plain splices makes a whole fiber broken, or is listed as gainers that aren't there.**
   - Input: 800 points, one every 4 m from 0, at −15 − 0.0002x dB to four decimals, and −35 dB from 2,100 m on. There are six equal splices, at 300, 600, … 1,800 m. The poles are A,0,0; B,500,0; C,1000,0; D,2100,0.
   - Right: "The fiber is whole" and the six splices, as the page says with a point every 2 m. There's no noise, and the splices are 29 pulses apart, so this isn't README.md's long pulse on a crowded line.
   - Seen, with 0.5 dB splices: "Break 400 m past B", no splices, and a total of 0.18 dB for 3.42. With 0.4 dB: "No fiber shows past the launch". With 0.1 dB: no splices, and seven gainers between them, from 140 to 1,952 m.
   - On simulated traces it mostly took splices under about 100 samples apart. A 39 km line with a point every 32 m, at 1,000 ns, had none of its twelve 0.1 dB splices listed. On a 2,081 m line at 4 m and 30 ns, the end was put at 896 m.

10. **A short dip after a reflection hides all the fiber beyond it, and its break.**
    - Input: the long trace, with a connector at 9,000 m (0.50 dB, a 12 dB spike). The 11 samples after the spike are at −35 dB, as when a dazzled receiver undershoots. The fiber is then 14 dB or more above the dark for another 9 km.
    - Right: that connector and "Break 2,800 m past D", as the page says when the dip has 10 samples.
    - Seen: "The light fades into the noise. It's lost about 3,800 m past B, with no clear break. A longer pulse will see farther." No break is listed. With 30 samples, the rest of the fiber is a second "Connector" at 9,040 m. Simulated traces with noise and a smooth undershoot got the same verdict.
    - One low sample is enough for false events. In the short trace, −35 dB at 600 m gives a "Gainer" of −1.52 dB at 478 m and another of −1.93 dB at 602 m.

11. **A pole's length with a dot for the thousands is read a thousand times too short.**
    - Input: the short trace, and the rows `Pole;Span (m);Coil (m)`, `A;0;0`, `B;1.000;50,5`, `C;500;0` and `D;900;0`, as a German spreadsheet writes them.
    - Right: "Break 150 m past B", as with `1000`, or else a refusal, as "1,000" gets. The same row uses the comma as its decimal mark.
    - Seen: no warning, "4 poles along 1,401 m", and "Break 649 m past C". With distances of 0, 1.000, 1.500 and 2.000, it's "4 poles along 2 m" and "The fiber outruns the route".

12. **A header's pulse width is misread, and then counts as known.**
    - Input: the long trace with a 1,000 ns pulse and a connector at 9,000 m (0.30 dB, a 5 dB spike of 102 samples). Its header says "Pulse width: 1.000 ns" or "Pulse width: 1 microsec".
    - Right: a connector of 0.30 dB, as with "1000 ns", or else a guess with its warning. README.md says that a width that isn't plainly given is guessed.
    - Seen: the pulse is 1 ns, with no warning. There's a gainer of −4.70 dB, and a "high" splice of 5.00 dB at 9,102 m. So a line is fitted along the top of the spike, which the spec forbids.
    - Another line can also win over the real one. The short trace under "Instrument: OptiPulse 3000" and then "Pulse width: 100 ns" gets 3,000 ns, and "No fiber shows past the launch".

13. **After a pole is moved, what you type next goes to another pole.**
    - Input: the short trace and the five poles. Double-click C's "Route", type 1600, press Tab, type 70 and press Enter.
    - Right: C is at 1,600 m with a coil of 70 m.
    - Seen: C has no coil, and D has the 70 m. If you click C's box in place of pressing Tab, D is ticked, and "Remove 1 pole" removes D.

14. **With the launch lead at negative distances, a ghost becomes a connector to visit.**
    - Input: the long trace, with connectors at 500 m (1.50 dB, a 6 dB spike) and 3,500 m (0.30 dB, a 14 dB spike), and a 3 dB spike with no loss at 7,000 m. Then take 500 from every distance, as an instrument does when its zero is set at the lead's end.
    - Right: "Ghost" and "nowhere", as the page says before the 500 is taken off. The file still starts at the instrument, at −500 m.
    - Seen: "Connector", 0.00 dB, "1,300 m past B". The failing connector at 0 is now the launch and isn't measured, so the total is 3.80 dB for 5.40. Neither the dialog nor README.md says that points before 0 are dropped.

15. **An open cell undoes another tab's change to the same pole.**
    - Input: the short trace and the five poles. Open B's "Coil" and type 70. In a second tab, change B's "Route" to 600, which both tabs then show. Press Enter in the first.
    - Right: B is at 600 m with a coil of 70 m.
    - Seen: B is back at 500 m, in both tabs and after a reload, with no warning.

Bug 4 has one more form, in which the cell says just "Total". With "No,Pole,Span (m),Coil (m)" and 1,A,0,0; 2,B,500,50; 3,C,650,0; 4,Total,1150,50, the total is a pole, and the short trace's whole fiber is "Break at C".

### For the owner to decide

Each of these follows a rule that README.md or the code gives, and each could hurt a user.

- **A ghost can excuse a bad splice.** On the long trace, a 0.90 dB splice at 6,030 m is "high", and is in the crew's note. Add the 3 dB ghost, at 6,000 m, of a 14 dB spike at 3,000 m, and it's "2 events together" at 0.90 dB, neither "high" nor in the note. Joined events get the sum of their parts' limits, which README.md doesn't say. Should a spike that may be an echo count for 0.75 dB?
- **Any "span" is taken as the one before its pole.** With the short trace, "From pole,To pole,Span (m),Coil (m)" and A,B,500,50; B,C,500,0; C,D,500,0, each name is a span too far on, and the break that's past C is "150 m past B". The dialog only says that "To pole" is left out. "Cumulative span (m)" with 0, 500, 1000 and 1150, and 50 m coiled at the second pole, is added up to 2,650 m, so a whole fiber is broken.
- **A row that's given twice counts its coil twice.** With B,500,50 twice, "Break 150 m past C" becomes "Break 100 m past C", and the search leaves the break out. There's no warning. Should two poles with one name and distance get one?
