# Reviews

## 2027-01-09, of f1c4f9a

Places are in meters, with y pointing down. The gorge is the two cliffs (2, 6), (8, 6), (8, 18.5) and
(30, 6), (24, 6), (24, 18.5). Strokes run straight between the points given, and the ropes settle
between strokes. Each bug was seen on the built page, in Chromium.

### Bugs, worst first

**1. A scribble above the steep part of a sagging rope is woven sideways, or is refused.**

- Input: in the gorge, draw ropes (8, 6), (16, 7), (24, 6) and (8, 8), (16, 16), (24, 8). With Ties,
  zigzag between y = 8 and y = 10, from (10, 8) to (15, 8), with a corner every half a meter. All of
  that is in the gap between the two ropes.
- Right: evenly spaced ties from the lower rope up to the upper, from x = 10 to 15. SPEC.md says that
  scribbling between two ropes weaves evenly spaced ties, and README.md that the lower then hangs from
  the upper. The longer stroke (10, 9), (22, 9) does give 13 upright ties.
- Seen: a fan of three nearly level ties, each about 7 m long. They start at (8, 8), (8.7, 8.9) and
  (9.4, 9.8), all outside the scribble, and end at (15.4, 6.9), (15.9, 7) and (15.9, 7). One carries
  232 kg, and Rope 1 goes from 269 to 436 kg. Scribbling there again is refused as "already tied".
- Walkway makes the same fan, of six cords, and lays its floor from x = 8 to 9.2.
- The plain stroke (10, 9), (15, 9) is refused with "Scribble along the space between two ropes to
  weave them together.", which is what was done.
- The tickets' 20 m rope, (8, 6), (16, 12), (24, 6), is deep enough. With that as the lower rope, a
  zigzag between y = 7 and 8 from x = 9.5 to 12.5 gives two ties that reach to x = 13.7 and 15.4.

**2. An end that reaches the picture's right edge isn't tied to the cliff there.**

- Input: in the gorge, draw a rope (8, 8), (16, 11), (33, 8), letting go just outside the picture.
- Right: it's anchored in the right cliff, since "each end is tied to the rock or the rope that it
  touches". It is if the stroke stops at x = 31.9, and so is one that runs off the left edge.
- Seen: the end is left loose, the rope swings down, and there's no way across. The stroke (20, 8),
  (33, 8) falls, with "Neither end touched a cliff or a rope". The same happens with a finger, with
  the keyboard's pen at the right edge, and to an end that's dragged there with Adjust.

**3. On a cliff with a step in it, the party finishes partway up the step's wall.**

- Input: draw the gorge's left cliff, a right one (31, 3.7), (26.5, 3.7), (26.5, 6), (24, 6),
  (24, 18.5), and a rope (8, 6), (16, 9), (24, 6). Send the villager across.
- Right: they stop on the ledge or on the level top, since both have room. TICKET.md and README.md
  say that everyone finishes on the ground, on a cliff that has room for them.
- Seen: they stand and wave at (26.3, 4.3), which is 1.7 m up a wall that's shown at about 80 degrees.
  With that cliff mirrored on the left, the llama waits on the wall, and the herder comes back to it.

**4. On a left cliff that rises inland, the llama waits with its head out of the picture.**

- Input: draw a left cliff (0.5, 1), (7, 5), (7, 18.5), the gorge's right one, and a rope (7, 10),
  (16, 13), (24, 10). Choose "With a llama".
- Right: README.md says that the party waits in the picture unless the cliff has too little ground.
  This one has enough, since both are wholly in view on it once they've walked back.
- Seen: the llama waits at (1.8, 2), and its top half a meter is cut off.

### For the owner to decide

- **Should Undo put back the kept drawing too?** Draw A, choose Draw your own, draw B, choose My last
  drawing, and press Undo. B is now both shown and kept, so a reload loses A for good, with no warning.
  README.md does say that Undo doesn't change which is kept, but looking at A and going back seems safe.
- **Should a cliff's side follow the way that it faces?** In the gorge, the cliff (12, 6), (18, 6),
  (18, 18.5) is drawn along its top and down its face, as a wide left cliff. It replaces the right one
  instead, with its lip at (12, 6). Undo brings the old one back.
- **Should tracing the very same cliff be a step of Undo?** It changes nothing, but it takes a step
  and clears Redo.

### What else was tried, and held

- Sending across and back, and the keys after the focused button is disabled. Sorting the table.
- Undo and Redo across examples, reloads, full storage, and a second tab that replaces the drawing
  in the middle of a drag. Walkways between ropes that cross, share their anchors or are straight.
- The gaps that README.md names. Walking on ropes just clear of the river dipped nobody in three tries,
  and repeating a scribble on a deep rope added no tie in six.
- The limits: ropes of 79.9 and 80.1 m, and a drawing of 399 drawn ropes. That one opens in about 4 s,
  and takes 8 s to work out its loads for the llama.
- 2,000 random drawings of nine strokes each, with weaves, untying and adjusting, played frame by frame
  without the page. None panicked, froze short of rest, failed to solve or left a row uneven.
- Three slips, planted in a copy, to see what the claims allow. The claims in crossing/ were still
  proved with a walk back that ends halfway and starts over by itself, with loads worked out for the
  wrong bridge, and with a strand too many in the table. README.md now calls those only tested.
