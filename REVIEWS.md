# Reviews

Bugs 1, 2 and 5 below have been fixed, and so have the two questions about Undo and about a walkway that
grows. The owner has left the rest as it is, and README.md gives it under Limits.

## 2027-01-09, of f1c4f9a

Places are in meters, with y pointing down. The gorge is the two cliffs (2, 6), (8, 6), (8, 18.5) and
(30, 6), (24, 6), (24, 18.5). Strokes run straight between the points given, and the ropes settle
between strokes. Each bug was seen on the built page, in Chromium.

### Bugs, worst first

**1. A scribble above the steep part of a sagging rope is woven sideways, or is refused.**

- Input: in the gorge, draw ropes (8, 6), (16, 7), (24, 6) and (8, 8), (16, 16), (24, 8). With Ties,
  zigzag between y = 8 and y = 10, from (10, 8) to (15, 8), with a corner every half a meter. All of
  that is in the gap between the two ropes.
- Right: evenly spaced ties from the lower rope up to the upper, from x = 10 to 15. SPEC.md says that
  scribbling between two ropes weaves evenly spaced ties, and README.md that the lower then hangs from
  the upper. The longer stroke (10, 9), (22, 9) does give 13 upright ties.
- Seen: a fan of three nearly level ties, each about 7 m long. They start at (8, 8), (8.7, 8.9) and
  (9.4, 9.8), all outside the scribble, and end at (15.4, 6.9), (15.9, 7) and (15.9, 7). One carries
  232 kg, and Rope 1 goes from 269 to 436 kg. Scribbling there again is refused as "already tied".
- Walkway makes the same fan, of six cords, and lays its floor from x = 8 to 9.2.
- The plain stroke (10, 9), (15, 9) is refused with "Scribble along the space between two ropes to
  weave them together.", which is what was done.
- The tickets' 20 m rope, (8, 6), (16, 12), (24, 6), is deep enough. With that as the lower rope, a
  zigzag between y = 7 and 8 from x = 9.5 to 12.5 gives two ties that reach to x = 13.7 and 15.4.

**2. An end that reaches the picture's right edge isn't tied to the cliff there.**

- Input: in the gorge, draw a rope (8, 8), (16, 11), (33, 8), letting go just outside the picture.
- Right: it's anchored in the right cliff, since "each end is tied to the rock or the rope that it
  touches". It is if the stroke stops at x = 31.9, and so is one that runs off the left edge.
- Seen: the end is left loose, the rope swings down, and there's no way across. The stroke (20, 8),
  (33, 8) falls, with "Neither end touched a cliff or a rope". The same happens with a finger, with
  the keyboard's pen at the right edge, and to an end that's dragged there with Adjust.

**3. On a cliff with a step in it, the party finishes partway up the step's wall.**

- Input: draw the gorge's left cliff, a right one (31, 3.7), (26.5, 3.7), (26.5, 6), (24, 6),
  (24, 18.5), and a rope (8, 6), (16, 9), (24, 6). Send the villager across.
- Right: they stop on the ledge or on the level top, since both have room. TICKET.md and README.md
  say that everyone finishes on the ground, on a cliff that has room for them.
- Seen: they stand and wave at (26.3, 4.3), which is 1.7 m up a wall that's shown at about 80 degrees.
  With that cliff mirrored on the left, the llama waits on the wall, and the herder comes back to it.

**4. On a left cliff that rises inland, the llama waits with its head out of the picture.**

- Input: draw a left cliff (0.5, 1), (7, 5), (7, 18.5), the gorge's right one, and a rope (7, 10),
  (16, 13), (24, 10). Choose "With a llama".
- Right: README.md says that the party waits in the picture unless the cliff has too little ground.
  This one has enough, since both are wholly in view on it once they've walked back.
- Seen: the llama waits at (1.8, 2), and its top half a meter is cut off.

### For the owner to decide

- **Should Undo put back the kept drawing too?** Draw A, choose Draw your own, draw B, choose My last
  drawing, and press Undo. B is now both shown and kept, so a reload loses A for good, with no warning.
  README.md does say that Undo doesn't change which is kept, but looking at A and going back seems safe.
- **Should a cliff's side follow the way that it faces?** In the gorge, the cliff (12, 6), (18, 6),
  (18, 18.5) is drawn along its top and down its face, as a wide left cliff. It replaces the right one
  instead, with its lip at (12, 6). Undo brings the old one back.
- **Should tracing the very same cliff be a step of Undo?** It changes nothing, but it takes a step
  and clears Redo.

### What else was tried, and held

- Sending across and back, and the keys after the focused button is disabled. Sorting the table.
- Undo and Redo across examples, reloads, full storage, and a second tab that replaces the drawing
  in the middle of a drag. Walkways between ropes that cross, share their anchors or are straight.
- The gaps that README.md names. Walking on ropes just clear of the river dipped nobody in three tries,
  and repeating a scribble on a deep rope added no tie in six.
- The limits: ropes of 79.9 and 80.1 m, and a drawing of 399 drawn ropes. That one opens in about 4 s,
  and takes 8 s to work out its loads for the llama.
- 2,000 random drawings of nine strokes each, with weaves, untying and adjusting, played frame by frame
  without the page. None panicked, froze short of rest, failed to solve or left a row uneven.
- Three slips, planted in a copy, to see what the claims allow. The claims in crossing/ were still
  proved with a walk back that ends halfway and starts over by itself, with loads worked out for the
  wrong bridge, and with a strand too many in the table. README.md now calls those only tested.

## 2027-01-09, a second review, of dd18816

The code is the same as above, so bugs 1 to 4 are still open, and the numbers go on from there. Places
and the gorge are as above. Everything here was seen on the built page, in Chromium.

### Bugs, worst first

**5. On a phone that's under 390 pixels wide, the right of the page is off the screen.**

- Input: open the page on a 360 by 740 touch screen, and let the villager cross Hanging road. This was
  Chromium emulating a phone, with touch, and not a real one.
- Right: the page fits, as it does with a mouse in a window of that size. README.md says that "the whole
  scene is always in view", and TICKET.md that everyone finishes wholly in the picture.
- Seen: the page is 390 pixels wide, and the last 2.6 m of the picture are past the screen's edge. The
  villager walks out of sight before the page says "safely across". Half of Adjust, and the ends of
  "Draw your own" and the hint, are cut off too.
- The reason for a refusal is lost as well. With Ties, draw (10, 2), (12, 2). The message starts 18 pixels
  from the bottom of the screen, so only the top half of its first line shows.
- The page is as wide on screens of 320 and 375 pixels. It fits those of 390 and 412.

**6. Until there's a way across, the llama waits half outside the picture on a cliff that has room.**

- Input: choose Draw your own, and draw a left cliff (0.5, 6), (3.5, 6), (3.5, 18.5) and the gorge's right
  one. Choose "With a llama".
- Right: README.md says that the party waits in the picture unless the left cliff has too little ground,
  and that about 3 m is enough. This top is 3.5 m wide, and level.
- Seen: the llama stands at x = 0, with its back half cut off, and 1.6 m of ground is empty in front of
  the herder. Draw a rope (3.5, 6), (14, 9), (24, 6), and both jump wholly into view.
- Part of the llama is still cut off on a top of 4 m. The villager alone is cut in half on one of 1.5 m,
  and fits there too once there's a rope. Unlike bug 4, this needs no slope, and goes when a route appears.

### For the owner to decide

- **Should a walkway that grows come out as it would from one stroke, as ties do?** In the gorge, draw
  ropes (7.9, 4.6), (16, 8.6), (24.1, 4.6) and (8, 6), (16, 10), (24, 6). With Walkway, scribble (8, 5.3),
  (12, 7.9), (16, 8.8), (20, 7.9), (24, 5.3). The handrail carries 35 kg on 2 strands, and the bridge takes
  195 m of strand. Lift the pen at (16, 8.8) and go on from there, and it's 165 kg, 7 strands and 347 m.
  The two bridges look alike, and both have 37 cords, but the second's are up to 6 cm shorter on the right.
- **Should a handrail's end slide down its own post?** Open Grass bridge. With Adjust, drag (6.4, 6.5) down
  by 30, 60 or 90 cm. Each is refused, with "An end can't go on a rope or a cord that's tied to this one",
  since the walkway's first cord hangs in front of the post. That's within the rules that were given for
  Adjust, but it's the obvious way to lower a handrail.
- **Should ropes more than 12 m apart be woven?** In the gorge, draw ropes (7.8, 4.2), (16, 4.6), (24.2, 4.2)
  and (8, 16.6), (16, 17), (24, 16.6). With Ties, zigzag between y = 8 and 12, from x = 10 to 22. It's refused
  with "Scribble along the space between two ropes", which is what was done. With the lower rope 40 cm
  higher it makes 11 ties. Neither the page nor README.md gives this limit.
- **Should a narrow ledge take a post?** Draw a left cliff (0.5, 4), (6, 4), (6, 9), (9, 9), (9, 18.5), the
  gorge's right one, and a rope (8.5, 7.6), (17, 10), (24, 6). Its start is 1.4 m above the ledge, but is left
  loose. If the ledge reaches to x = 12, a start at (11.5, 7.6) gets a post. README.md promises one "up to
  2 m above a cliff".

### What else was tried, and held

- 42 random drawings of 18 strokes each, made with the mouse on the built page, on uneven cliffs and with
  all three parties. After each stroke, every rope was drawn at its saved length, and its strands fitted its
  load. Undo and Redo gave back the very drawing, and Redo and a reload the same table. In the 38 that could
  be crossed, the party went over and back with no jump and no dip in the river, and finished in view.
- Ties scribbled again, in 35 ways, within the rows of Hanging road and Cat's cradle, and a walkway scribbled
  again. Rows of ties grown in three strokes, over a walkway and on a slant, matched one stroke exactly.
  Scribbles were woven past ropes that cross the gap at about 50 to 90 degrees.
- Paying out and taking in with a knot on the rope, and letting go of a walkway's four anchors one by one.
- A tab that was frozen, or left and reached again by Back, while another changed the drawing. Both caught up.
  With storage blocked, the page works and says that it couldn't save.
- Keys on a fresh page, a capital S, a mouse tap after using the keyboard, reduced motion, and a phone on its side.
- Eleven shapes of cliff, such as overhangs, mounds and closed outlines. Both cliffs drawn in one stroke make
  one rock that fills the gorge.
- A drawing of 351 pieces, with ten walkways. Its loads took under 3 s, and previews under 30 ms a move.
