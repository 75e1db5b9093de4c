# Reviews

## 2027-01-09, at 473c09f

I drove the built page in Chromium with real key and mouse events.

- About 1,270 random edits raised no error, and each run undid step by step to its start. Its 168
  retimings matched a model written from the ticket and the README. None of its 82 applied suggestions
  made a verdict worse. The trunk's length, the planted hands, hips and level near foot, and the verdicts
  on level feet matched my own sums. I didn't measure the other bones, tilted feet or the joints' angles.
- These were all handled well: an unfinished entry followed by a click, a drag or closing the tab; two
  tabs; full storage; files that were cut short, doubled, nested, out of order or opened twice; and
  markup in a title or a caption. slow/keeps_up.py passed, with a longest stall of 0.21 s.

### Bugs, worst first

1. **The arrow keys in "Retime to" change only the middle of the exercise.** Start from "Rise from a
   chair", click in the field, and press Up until it shows 9.
   - Right: the whole movement is stretched, with key poses at 0.00, 3.00, 6.60 and 8.40 s, as when 9 is
     typed (the ticket's case 1).
   - Seen: they're at 0.00, 1.50, 7.80 and 8.70 s, with no warning. The first and last moves are as quick
     as ever, and the rise takes all 4.5 s more. Going Down to 3 gives 0.00, 1.50, 1.80 and 2.70 s and a
     "Too quick to judge", where typing 3 gives 0.00, 1.00, 2.20 and 2.80 s and no such warning.
   - Each press by itself does follow the ticket's rule of no memory. But together they don't change the
     pace of the whole, which is what the field is for. Going back from 9 takes 90 Undos.
2. **Ctrl+Z after Enter seems to undo a retiming, and spoils the times instead.** Start from "Rise from
   a chair", type 1 in "Retime to", press Enter and then Ctrl+Z, and click Play.
   - Right: the key poses are back at 0.00, 1.50, 3.30 and 4.20 s. Ctrl+Z is the listed shortcut for Undo,
     and the README says that Undo brings back the first times.
   - Seen: at Ctrl+Z the field shows 4.5 while Length still shows 1. At the click the exercise is 4.5 s
     again, but its key poses are at 0.00, 1.60, 3.40 and 4.30 s, and that's what is kept after a reload.
     A click on Undo in place of Play leaves it at 1 s. With the focus outside the field, Ctrl+Z works.
   - Lean does the like. Enter 30 at 1.85 s, press Ctrl+Z and click away. It shows 18 again, but a new key
     pose stays there, and 75 frames are steady where 78 were.
3. **Moving the seat moves a hand that's on it twice as far in the key poses.** In "Rise from a chair" at
   0.00 s, drag the near hand to just above the seat and Plant it. Under Room, raise the seat from 45 to
   55 cm, and then Release the hand.
   - Right: the hand is 10 cm higher than it was posed, since contacts move with their furniture.
   - Seen: it was posed 54.3 cm above the floor, and is now at 74.2 cm.
4. **A leg that's just too short is blamed on the ankle's limit.** In "New exercise", widen the ankle's
   limits to -70° and 50°, and slide the near foot back 7.7 cm (`"along": 1073` in a file).
   - Right: the reason is the limb's length, as it is a little farther back. The knee is straight, and
     the ankles use only 5° to 7°, so no change to their limits can help.
   - Seen: "The sole can't lie flat in its place, so it bears no weight. Check the ankle's limit."

### For the owner to decide

The README names the first five of these gaps. I tried each, and it could mislead an illustrator.

- **Should one hand be allowed to carry nearly all the weight?** A figure that sits on thin air, with its
  heels 41 cm ahead of its weight and one hand on a 65 cm rail at its hip, is "Balanced on every frame".
- **May a suggestion do away with a hand's move?** I had a figure let go of the rail, lean and reach up
  under the caption "Let go and reach up". The first offer keeps the hand on the rail through that pose.
  It then passes, with the caption kept and the hand 80 cm lower than it was posed.
- **Should the chair's back be solid?** A figure that sits far back and leans -20° is drawn through it,
  and passes. Standing on one leg passes too, with no word on the page that sideways falls aren't seen.
- **Should a stretch keep a handover whole?** With one foot down until 1.95 s and the other from 2.00 s,
  a 4 s exercise passes. Retimed to 12, it has "No support" for 5.90–5.95 s. Also, "Step up" passes once its
  suggestion is applied, but wobbles again at 6.5, 7, 9, 12 and 15 s. The check does report both.
- **Should a squeeze be allowed to hide a key pose?** In "Step up", keep the near foot on the floor until
  1.45 s, and retime to 3. The foot is then on the floor in "Hold the rail and lift one foot".
- **Should Length bring back the end of a contact?** Give "Squat at the rail" a Length of 6, and release
  the hand at 5.50 s. Enter 5 and then 6, and the hand holds on to the end.
- **Should the strip print its times?** The retiming ticket's case 2 says that it "shows those times", but
  a picture with a caption has none, so the strip doesn't tell a patient that the pace has changed.

## 2027-01-09, a second look, at f6e0930

The code is as it was above, so those bugs are still open. I drove the built page in Chromium, and
looked at the limbs between key poses, at printing and at the proved rules that weren't measured.

- I read the skeleton off the stage on about 113,000 frames, of 812 random drafts with tilted feet and
  odd limits. The bones, the joints' angles, the out-of-reach flags and the verdicts matched my own sums,
  to the millimeter or so that a drawn shoe can be read to. None of 418 applied suggestions made a
  verdict worse. In 287 slow steps up and down with tilted feet, the largest jump was 3 cm, by a toe.
- These were all handled well: a worker's script that's missing, cut off or the wrong file; drags by
  touch; keys pressed during a drag, and letting go outside the window; empty and huge numbers; 260
  Undos in a row; and captions in six languages.

### Bugs, worst first

1. **An arm that reaches behind the neck goes the wrong way round, and then snaps into place.** In "New
   exercise" at 4.00 s, drag the near hand to just behind the neck (`"x": 1010, "y": 1550` in a file).
   That's 157° at the shoulder and 137° at the elbow, within the usual limits.
   - Right: the arm rises by way of the front, as it does for a hand overhead. The spec asks for movements
     that a body could really make.
   - Seen: it swings backward to the shoulder's limit. At 2.20 s the shoulder goes from -60° to 170° in one
     frame, and the hand jumps 54 cm. The check says "Too quick to judge" and "Give this part more time".
   - A key pose with the hand overhead doesn't help, as in a triceps stretch. The arm then drops from
     overhead to behind the waist before it snaps, and an evenly spaced strip draws that. Retimed to 15 s,
     it jumps just as far, so the strip stays a draft.
2. **Each edit of a key pose shifts its free limbs a little, and that adds up.** In "Rise from a chair"
   at 1.50 s, click in Lean, and press Up ten times and then Down ten times.
   - Right: the lean is 20° again, and the pose is as it was.
   - Seen: the far hand has moved 3.4 cm, and its elbow is bent 37° where it was 18°. After a second round
     that's 6.9 cm and 51°, and the suggestion has changed from a lean of 38° to one of 40°.
   - It happens to a limb that the edit has nothing to do with. In "Squat at the rail" at 0.00 s, release the
     near foot, and drag it forward and up until the leg is straight. Then click the far hand's dot and press
     Right ten times. The near knee goes from 6° to 23°. Ten drags of that hand take it to 17°.
3. **A tall strip prints with blank sheets.** In "Step up", add a key pose at 0.50 s, open the strip, and
   print it in landscape, on A4 or Letter. I used Chromium's printing to PDF.
   - Right: one sheet, since the README says that a printout has the whole strip on one and nothing else.
   - Seen: there are three, and the first and last are blank. So it is with 8 key poses, and with 1 or 2 in
     "New exercise". In portrait, "New exercise" as it comes has a blank second sheet.

### For the owner to decide

- **Should a free foot swing, as a free hand does?** It goes in a straight line, which the README doesn't
  say. Between standing and a straight leg raised to 62°, the knee bends to 63° and straightens again. In
  a seated knee extension, the knee rises 12 cm higher than in either key pose. Both pass, so the
  animation can show another exercise than the one that was posed.
- **Should Plant go by the pose on the frame just after a contact?** In "Squat at the rail" at 2.00 s,
  release the hand, drag it 20 cm along the rail, and press Plant. It goes back to its old place, with no
  word, though the Contacts tab says to "pose the part near a surface and press its Plant button".
- **Should one patient's limits change the poses for good?** In "Rise from a chair", limit the shoulder to
  40°, apply the lean that's offered, and reset the limits. The reach is gone: the far elbow is bent 83°,
  where it's 18° if the shoulder was never limited. Entering a lean by hand loses the reach too.
- **Should a foot be able to stand on the step's edge?** Its ankle can't be slid off the step, so the heel
  overhangs by 6 cm at most. A heel raise or a heel drop from the edge of a step can't be drawn.
