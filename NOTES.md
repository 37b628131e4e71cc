# Notes

## Open questions about the spec
- **What does the question ask for?** The spec speaks of an unknown weight and of an empty pan. By
  default the answer is a numbered weight. A teacher may instead ask for a number of the lightest
  fruit, and then no scale has a numbered weight on it.
- **What is a grade?** It's taken to be a difficulty, and not a school year.
- **When is a scale needed?** It's taken to be needed if, without it, other whole-number weights
  would fit the rest and give another answer. So a scale that only saves steps is dropped, and so is
  one that a pupil could do without by trying whole numbers.
- **Is reading off the answer a use of a scale?** It's taken not to be, for the first habit below.
  So about 1 key in 200, such as medium-137, ends on a scale whose pans still have something in
  common. Yet a removal has to take all that they have in common, and in about 1 riddle in 70, such
  as medium-100, taking only a part would save a step. Changing either would change which riddle
  some seeds give.
- **Should the grade count steps that a pupil could skip?** It's taken to count the key's steps, and
  the key keeps the two habits below. Without them, about 1 medium riddle in 4 takes 3 steps or
  fewer. So medium-61 takes 2 if a swap comes first, and hard-99-d takes 3. Likewise about 1 medium
  or hard riddle in 25, such as medium-1-f, would drop a grade if a pan had more room. Such riddles
  could be dealt again, which would change the riddle that many seeds give.
- **Should the key list a weight that the scales leave open?** It lists every hidden weight. In
  about 1 medium or hard riddle in 7, such as medium-5-f, other weights fit too and give the same
  answer, and the key doesn't say so. It could mark those weights, or leave them out.
- **Must a hard key fit one sheet?** It's taken that it must. With five scales, its fruit prints
  about 2 mm wide, and the numbers on its weights at about 3 points. It could take several sheets.

## Rules that must always hold
1. Every scale that is drawn level has exactly equal totals, in the riddle and in the key.
2. The scales shown determine the answer, and it's the answer that the key gives.
3. Each step removes equal things, shares into equal groups or swaps equivalents. None uses negative
   or fractional fruit.
4. Every scale is needed, apart from the one distraction that a teacher may ask for.
5. The number of steps sets the grade, and the teacher gets the grade that they asked for.
6. The pictures show exactly the fruit and weights that the reasoning used.

## Other rules
- The key keeps two habits, even where a trick would be shorter. What both pans of a scale have in
  common is removed, all at once, before any other step uses that scale, and what the answer is
  measured in is never swapped away. The grade counts the shortest key that keeps them, and never
  overfills a pan.
- One step may remove several things, or swap several copies of one group. Reading off the answer
  isn't a step.
- The question's scale is drawn tilted until its empty pan is filled.
- A medium or hard question sometimes asks about two different fruits together.
- The scales needn't determine each fruit's weight, even when the question is about just one.
- Each kind of fruit has a different weight, in the order strawberry, lemon, banana, apple, pear,
  pineapple, watermelon. The key lists the hidden weights. Numbered weights have no unit.
- A pan holds at most 12 pieces. Its numbered weights are drawn as one, of at most 99.
- A distraction has one kind of fruit that's on no other scale, and it may have any letter.
- Making a riddle again replaces its two files. A different riddle never does.
- The folder for the pictures may be reached through a link. A link in a picture's own place is
  refused.
