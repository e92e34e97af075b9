# Reviews

Both bugs below have since been fixed, and so have point 1 of the first review and points 2 and 3 of
the second. README.md gives the rules for those, and the limit in the second's point 1.

## 2027-01-09, of 6d4a0fe

One bug was found. All of this was done in Chromium, on the site that `stet build` makes.

### Bug: a flaw that starts midway can end at the wrong fix

**Input.** Enter this block twill, on a raising loom with 8 frames and 8 pedals:

- It has 96 white threads and a black weft.
- The threading is "1 2 3 4" six times and then "5 6 7 8" six times. So is the order of the pedals.
- Pedals 1 to 8 raise the frames 1678, 2578, 3568, 4567, 2345, 1346, 1247 and 1238.

Her cloth is sound up to row 48. Then frame 4 goes slack, and she weaves on to row 72.

1. She answers "Along the cloth" and "More often", turns on "My cloth was fine until now", and
   points at thread 12, row 60.
2. She takes the first swatch, "Frame 4 hangs slack, and never rises". It's her mistake, and is like
   her cloth at every crossing.
3. The page says "Look at thread 12, 13 rows before your flaw". Only the picture "No other flaw
   here" is like her cloth there, so she takes it.
4. The page says "Look at thread 28, level with your flaw". Only the picture for "Pedal 4 has lost
   its tie to frame 4" is like her cloth there, so she takes it.

**The right answer** is "Hang frame 4 again", after a check on the loom if her cloth can't settle
it. SPEC.md says that the advised fix restores the cloth, and TICKET.md that a slack frame can start
in the middle of weaving. README.md says that true answers and a matching swatch lead to her fix,
and that she's never told to tie a cord that's there.

**What the page did.** With no check on the loom, it said "Here is the fix. Tie pedal 4 to frame 4",
and "With this fix, the loom weaves all 9,216 crossings as intended". That cord is already tied, and
the frame stays slack. "Across the cloth" ends the same way, with "More often" or "I can't tell".

**In a sample too,** with less harm. In case 3 of TICKET.md, she starts at row 15 to weave step 1
with pedal 2 in every round, and takes the first swatch, which says just that. She's sent 14 rows
before her flaw, where the cloth is sound. The page says "Row 15 was woven with pedal 2, not 1" and
"Weave again from the marked row", in place of "Press pedal 1 at step 1".

### For the owner to decide

1. **A tie that has only just come off is taken for a misstep.** Take a pulling loom with each of 4
   pedals tied to its own frame, the threading "1 2 3 4" and the order "1+2 2+3 3+4 1+4". Pedal 1
   loses its tie at row 13, and she stops at once. "Across the cloth" and "Just once" are true of
   her cloth, but list only missteps, as the ticket's case 4 asks. "Row 13 was woven with pedal 2
   alone" matches, and the page says that weaving again restores the cloth. It never mentions the
   cord. Should it ask her to look at it?
2. **A second look can name a row that she hasn't woven.** In Ojo de pájaro, with "Across the
   cloth", "I can't tell" and row 5, "Row 5 was woven with pedal 2, not 1" sends her 14 rows after
   her flaw. If the flaw is new, there's no cloth there, and nothing tells her to weave on.
3. **The words about hidden swatches can be too far down to meet.** In the ticket's case 1 they take
   18 presses of "Show more swatches". If she's wrong that her cloth was fine, she'll likely give up
   before that.
4. **A slip in every repeat is mended in only one, if she has typed the whole warp,** as the form
   tells her to when the borders differ. I typed four repeats of 24 threads between borders of 4.
   There's no answer "Every 24 threads". With "I can't tell", "Thread 29 is on frame 2, not 1" goes
   straight to a fix for that one thread, with no look at the other repeats.
5. **A new pattern is lost if the browser's storage is full.** The page does say "Your changes
   couldn't be saved on this device". But the form closes, and a reload loses all that she typed.
6. **The switch is hard to find on a phone that's on its side.** At 844 by 390, it stays below the
   screen until she has scrolled to the last swatches.

### What else was tried, and held

- About 1,750 searches in 255 patterns, most of them random, for a mistake that was there from the
  first row or a single misstep. A separate model of the loom chose the swatches and answered the
  looks and checks. None panicked or ended at a wrong fix. My script couldn't finish three, all for
  a step that was skipped or doubled in a long run of one pedal.
- The whole list of swatches with the switch on and off, for 666 sets of answers in 84 small random
  patterns. It hid just the right ones, kept their order, and said so just when it hid some.
- Five patterns of about 2,000 threads and 120 steps, under every answer. No step took over 2.5 s.
- Odd text in the form, double clicks, and taps at the cloth's corners.
- Two tabs that add, change and delete patterns, the browser's Back after a change of language, and
  a store that was cut short.
- The card's delete button in both languages, at 320, 360 and 1,280 pixels.

## 2027-01-09, a second review, of 3cf2345

One small bug was found, in practice. The bug above is still open, since the code hasn't changed.
All of this was done in Chromium, on the site that `stet release` makes.

### Bug: practice can show a cloth that has no flaw in it

**Input.** Enter a diamond of 22 steps, with 88 white threads and a black weft. Keep the new form's
loom and ties. The threading and the order of the pedals are both
"1 2 3 4 1 2 3 4 1 2 3 4 3 2 1 4 3 2 1 4 3 2". Press "Practice on a hidden mistake", and if a flaw
shows, stop and start again.

**The right answer** is a cloth with a flaw to find, every time. README.md says that practice only
hides a mistake that shows.

**What the page did.** In 14 starts of 600, the picture titled "with a mistake hidden in it" was one
whole, faultless round of the pattern, begun a step early or late. It showed rows 23 to 44, and
"Show me where" led to rows such as 2, 8 and 10. Nothing says that there are other rows, and she
can't turn to them until she has answered both questions, about a flaw that she can't see. The
samples are too short for this to happen.

### For the owner to decide

1. **A step that she skips in every round is taken for one slip.** In Ojo de pájaro, she always
   leaves out step 8. With "Across the cloth", "I can't tell", thread 57 and row 8, "A step was
   skipped at row 8" is like her cloth at every crossing of the swatch. With no second look, she's
   told to take the weft out back to that row, and nothing of her habit. README.md lists no such
   habit, but it and TICKET.md both say "any mistake of the feet, once or in every round". Should
   the page know it?
2. **If she points at a row that only looks like hers, she starts again at the wrong step.** In the
   block twill of the first review, she weaves row 14 with pedal 4, and points at thread 12, row 10.
   The swatches for those two rows are the very same drawing. She's told "Start again at step 10",
   which makes that block four rows too long. Her cloth has no row numbers, and no check follows a
   misstep. Should the page warn her when another step gives the same picture?
3. **A tab keeps an old pattern for new searches too.** She has her own pattern on the loom, with 48
   threads and the threading "1 2 3 4", and corrects that to "4 3 2 1" in a second tab. In the
   first, even after "Look for another flaw", she's told to join thread 25 on frame 1, where the
   second says frame 4. Both show the same name, and there's no warning. Keeping it during one
   search is deliberate, but README.md doesn't say so.
4. **Practice says "You found the hidden mistake" when she hasn't.** In Ojo de pájaro, with a
   misstep hidden at row 21, I took "Row 3 was woven with pedal 1, not 3" and was told that. So I
   was with a broken heddle hidden at thread 90, when I took "Thread 90 is on frame 1, not 2". Those
   fixes do mend the cloth, but she isn't told that she chose the wrong swatch.
5. **Nothing tells her in time that her mistake may be one that the page doesn't know,** such as a
   place left out of the threading, or two neighbors that snapped together. In Ojo de pájaro, under
   "Along the cloth" and "Just once", the only words on what to do if none matches come after 689
   swatches and 57 presses of "Show more swatches". This is point 3 above, with the switch off.

### What else was tried, and held

- About 38,000 random presses, taps and slides, in and out of practice, in 126 random patterns. Some
  had one step, one place in the threading, no ties or every tie. None panicked or left her stuck.
- A step skipped or doubled in a run of 20 rows on one pedal, the kind that the first review
  couldn't finish. Both ended at the right row and step, after two looks. The true picture at the
  first is headed "A flaw here too", though her cloth there is only out of step.
- 2,000 threads and 120 steps in runs of six, with unused frames and pedals, under every answer and
  with the switch on and off. No step took over 1.5 s.
- The released site in a subfolder of a plain host, in both languages, and with storage blocked.
- Counts such as "1.000", "1,000" and "12,5" in both languages. Moving stripes by the keyboard, and
  then changing, removing and mirroring them.
- Double taps on a phone's screen, and pictures of white on white and of 10 pedals in dark mode.
