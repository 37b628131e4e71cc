# Notes

## Open questions about the spec
None.

## Rules that must always hold
1. Every scale that is drawn level has exactly equal totals, in the riddle and in the key.
2. The scales shown determine the answer, and it's the answer that the key gives. That goes for an
   extra question too.
3. Each step removes equal things, shares into equal groups or swaps equivalents. None uses negative
   or fractional fruit.
4. Every scale is needed, apart from the one distraction that a teacher may ask for.
5. The number of steps sets the grade, and the teacher gets the grade that they asked for.
6. The pictures show exactly the fruit and weights that the reasoning used.
7. A seed goes on giving the same riddle, steps and pupils' page, since it may be on a printed page.
8. Every key can be read on A4, and its sheets together show each step once, in order.
9. The key names as open every fruit whose weight the scales don't fix, and no other.
10. No worksheet has twins, repeats a question with its answer, or gives neighbours the same answer,
    and its steps never fall.
11. Each number means the same riddle on a worksheet's pupils' sheets, in its answers and in its
    keys, and it's the riddle that its seed gives alone.
12. The same counts, seed and options always give the same worksheet.
13. With or without `--extra`, a seed gives the same scales, first question, steps and grade.
14. The pupils' page, the key and the printed words agree on the extra question, and the pupils' page
    never states its answer. A numbered weight may have the same number by chance, as in easy-76-x.
15. Nothing on a worksheet's pupils' sheet, as Chromium prints it by default, tells a grade or
    whether there's a distraction.
16. A link to a folder serves as that folder, under any name but those that README.md excepts.
17. A link in a picture's own place never lets another file be overwritten.

## Other rules
- The question asks for a numbered weight. A teacher may instead ask for a number of the lightest
  fruit, and then no scale has a numbered weight on it.
- A grade is a difficulty, and not a school year.
- A scale is needed if, without it, other weights would fit the rest and give another answer, with
  every fruit's weight free to be any positive whole number. So a scale that only saves steps is
  dropped. A pupil isn't told that each fruit weighs a whole number of the lightest, so easy-298-f
  keeps both of its scales.
- The key keeps two habits, even where a trick would be shorter. What both pans of a scale have in
  common is removed, all at once, before any other step uses that scale, and what the answer is
  measured in is never swapped away. The grade counts the shortest key that keeps them, and never
  overfills a pan. A pupil who finds a shortcut, as medium-61 has, has done well.
- One step may remove several things, or swap several copies of one group. Reading off the answer
  isn't a step, or a use of a scale. So a key, such as medium-137's, may end on a scale whose pans
  still have something in common.
- The question's scale is drawn tilted until its empty pan is filled.
- A medium or hard question sometimes asks about two different fruits together.
- Each kind of fruit has a different weight, in the order strawberry, lemon, banana, apple, pear,
  pineapple, watermelon. The key lists the hidden weights. Numbered weights have no unit. In a
  fruit-only riddle the weights are counted in its lightest fruit, and the key says so.
- The scales needn't fix each fruit's weight, even when the question is about just one. A fruit is
  open if other positive weights, whole or not, fit all of the scales, the distraction included, and
  give it another weight. So the fruit that the weights are counted in is never open. If any is
  open, a line after the hidden weights lists them, in the same order.
- A pan holds at most 12 pieces. Its numbered weights are drawn as one, of at most 99.
- A distraction has one kind of fruit that's on no other scale, and it may have any letter.
- The key's opening shows every scale and the question. Each step redraws them all but the
  distraction, in as many rows as they need.
- With a sheet of the key fitted to upright A4 inside 10 mm margins, a pan's pieces are at least
  4.5 mm apart, centre to centre, and no lettering is under 6 points. Captions stay inside the
  sheet's side margins.
- The opening, each step and the answer stay whole on one sheet. A new sheet begins only when the
  next of them won't fit, which is when it would make the sheet print smaller than that.
- If a key has several sheets, each has the riddle's name and its place, as in "sheet 2 of 3". All
  of them are saved before the pupils' page.
- Making a riddle again replaces its files. A different riddle never does.

### The extra question
- It asks about the first question's fruit together with 4 of one more kind. No scale has 4 of that
  kind on a pan, so the answer can't be read off. It's worded and measured like the first, with the
  fruit from light to heavy, and its answer is their total by the hidden weights.
- That kind is the heaviest on the scales, leaving out a distraction's own fruit, any open fruit, and
  any that the first question mentions, which includes the fruit that its answer is counted in. So
  medium-1-d-x passes over its open watermelon, and asks about apples.
- It has no picture and no steps, and doesn't count towards the grade. So its answer may be more
  than a pan holds. It may be much harder than its riddle, and may need arithmetic as well as the
  three steps, as in medium-51-f-d-x.
- It's printed straight after the first question. On the pupils' page it's below the first answer's
  blank, with a blank of its own. Its answer is the key's last line, printed and on the last sheet.
- There's none only if no kind is left to take, as in medium-13-x. Then the pupils get just the
  first question, and the key's last line says that there's no extra one. The name ends in -x either
  way.
- `--extra` with `--worksheet` is refused with an error that names both, whatever else is wrong.

### Worksheets
- The counts are three numbers in digits, with only commas between them. Any other counts, a seed
  outside 0 to 999999, or any `--grade`, is refused with an error that names `--worksheet`.
- Riddles are numbered from 1, easy first. In each grade the first half, rounded up, have its
  smaller number of steps, and the rest its larger.
- The places are filled in order. Each takes the riddle of its grade and options from the lowest
  seed, counting from 1000 times the worksheet's, that has the place's number of steps, has another
  number for its answer than the riddle just before, doesn't repeat an earlier question with the
  same answer, and isn't an earlier riddle's twin. Every place starts the count afresh.
- Twins become the same, question included, by renaming fruit one for one, reordering scales and
  exchanging a scale's pans. Distractions are ignored. The fruit that an answer is counted in may be
  renamed too, but a numbered weight may not.
- The keys are saved first, then the answers, and then the pupils' sheets. If one can't be saved,
  the run stops there and prints no answers.
- Every sheet of a key has its riddle's number, as in "No. 3".
- The answers are one sheet, which prints as legibly as a key, with all that's printed but the last
  line. Each riddle has its name, steps and answer, its distraction if any, and its first step.
- Each of the pupils' sheets has a blank for a name, the premise, and its place, even if that's
  "sheet 1 of 1". Each riddle has its number, its scales lettered as in its key, the question in
  words and on its scale, and a blank for the answer. It stays whole, under a line across the sheet.
- Worksheets with the same seed have the same heading on their pupils' sheets, whatever their counts
  and options.
- With a pupils' sheet fitted to upright A4 inside 10 mm margins, a pan's pieces are at least 6.5 mm
  apart, and no lettering is under 8 points. A new sheet begins only when the next riddle would
  break that. Any two easy riddles fit on one. As with a key, a sheet is sized for the closest that
  pieces are ever drawn, even if its own are slightly further apart.
- Nothing on the pupils' sheets tells a grade, a number of steps, a riddle's name, or whether
  there's a distraction.
- A pupils' sheet asks the browser for upright A4 with 10 mm margins, and for no header or footer.
  So Chromium prints what's drawn on it, on one page, and nothing else. No other picture asks that.
