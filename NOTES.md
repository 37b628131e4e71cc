# Notes

## Open questions about the spec
None.

## Rules that must always hold
1. Every scale that is drawn level has exactly equal totals, in the riddle and in the key.
2. The scales shown determine the answer, and it's the answer that the key gives.
3. Each step removes equal things, shares into equal groups or swaps equivalents. None uses negative
   or fractional fruit.
4. Every scale is needed, apart from the one distraction that a teacher may ask for.
5. The number of steps sets the grade, and the teacher gets the grade that they asked for.
6. The pictures show exactly the fruit and weights that the reasoning used.
7. A seed goes on giving the same riddle, steps and pupils' page, since it may be on a printed page.
8. Every key can be read on A4, and its sheets together show each step once, in order.
9. The key names as open every fruit whose weight the scales don't fix, and no other.

## Other rules
- The question asks for a numbered weight. A teacher may instead ask for a number of the lightest
  fruit, and then no scale has a numbered weight on it.
- A grade is a difficulty, and not a school year.
- A scale is needed if, without it, other whole-number weights would fit the rest and give another
  answer. So a scale that only saves steps is dropped, and so is one that a pupil could do without
  by trying whole numbers.
- The key keeps two habits, even where a trick would be shorter. What both pans of a scale have in
  common is removed, all at once, before any other step uses that scale, and what the answer is
  measured in is never swapped away. The grade counts the shortest key that keeps them, and never
  overfills a pan. A pupil who finds a shortcut, as medium-61 has, has done well.
- One step may remove several things, or swap several copies of one group. Reading off the answer
  isn't a step, or a use of a scale. So a key, such as medium-137's, may end on a scale whose pans
  still have something in common.
- The question's scale is drawn tilted until its empty pan is filled.
- A medium or hard question sometimes asks about two different fruits together.
- Each kind of fruit has a different weight, in the order strawberry, lemon, banana, apple, pear,
  pineapple, watermelon. The key lists the hidden weights. Numbered weights have no unit. In a
  fruit-only riddle the weights are counted in its lightest fruit, and the key says so.
- The scales needn't fix each fruit's weight, even when the question is about just one. A fruit is
  open if other positive weights, whole or not, fit all of the scales, the distraction included, and
  give it another weight. So the fruit that the weights are counted in is never open. If any is
  open, a line after the hidden weights lists them, in the same order.
- A pan holds at most 12 pieces. Its numbered weights are drawn as one, of at most 99.
- A distraction has one kind of fruit that's on no other scale, and it may have any letter.
- The key's opening shows every scale and the question. Each step redraws them all but the
  distraction, in as many rows as they need.
- With a sheet of the key fitted to upright A4 inside 10 mm margins, a pan's pieces are at least
  4.5 mm apart, centre to centre, and no lettering is under 6 points. Captions stay inside the
  sheet's side margins.
- The opening, each step and the answer stay whole on one sheet. A new sheet begins only when the
  next of them won't fit, which is when it would make the sheet print smaller than that.
- If a key has several sheets, each has the riddle's name and its place, as in "sheet 2 of 3". All
  of them are saved before the pupils' page.
- Making a riddle again replaces its files. A different riddle never does.
- The folder for the pictures may be reached through a link. A link in a picture's own place is
  refused.
