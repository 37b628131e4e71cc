# Notes

## Rules that must always hold
1. Every scale that is drawn level has exactly equal totals, in the riddle and in the key.
2. The scales shown determine the answer that the key gives, to the first question and to an extra one.
3. Each step removes equal things, shares into equal groups or swaps equivalents. None uses negative
   or fractional fruit.
4. Every scale is needed, apart from the one distraction that a teacher may ask for. A scale is
   *needed* if, without it, other positive whole weights would fit the rest and give another answer.
   So one that only saves steps is dropped. A pupil isn't told that each fruit weighs a whole number
   of the lightest, so easy-298-f keeps both of its scales.
5. The number of steps sets the grade, and the teacher gets the grade that they asked for.
6. The pictures show exactly the fruit and weights that the reasoning used.
7. A seed may be on a printed page, so with the same options it goes on giving the same riddle, steps
   and pupils' page, or the same worksheet. `--extra` changes no scale, first question, step or grade.
8. Every sheet can be read when it's fitted to upright A4 inside 10 mm margins. On a key, a pan's
   pieces are at least 4.5 mm apart, centre to centre, and no lettering is under 6 points, which goes
   for a worksheet's answers too. On a worksheet's pupils' sheet, they're 6.5 mm and 8 points.
9. A key's sheets together show each step once, in order.
10. A line after the key's hidden weights names every open fruit, if there's any, and no other. A fruit
    is *open* if other positive weights, whole or not, fit all of the scales, the distraction
    included, and give it another weight. Even a riddle about one fruit may have some, but the fruit
    that the weights are counted in is never open.
11. A worksheet's steps never fall. It never repeats a question with its answer, gives neighbours the
    same number for their answers, or has twins. *Twins* become the same, question included and
    distractions ignored, by renaming fruit one for one, reordering scales and exchanging a scale's
    pans. The fruit that an answer is counted in may be renamed too, but a numbered weight may not.
12. Each number means the same riddle on a worksheet's pupils' sheets, in its answers and in its
    keys, and it's the riddle that its seed gives alone.
13. The pupils' page, the key and the printed words agree on the extra question, and the pupils' page
    never states its answer. A numbered weight may have the same number by chance, as in easy-76-x.
14. Nothing on a worksheet's pupils' sheet tells a grade, a number of steps, a riddle's name, or
    whether there's a distraction. That holds on paper too, as Chromium prints it by default. The
    sheet asks for upright A4 with 10 mm margins and no header or footer, and takes one page.
15. A link to a folder serves as that folder, under any name but those that README.md excepts.
16. A link in a picture's own place never lets another file be overwritten.

## Other rules
### Riddles
- A grade is a difficulty, and not a school year.
- A medium or hard question sometimes asks about two different fruits together.
- Each kind of fruit has a different weight, in the order strawberry, lemon, banana, apple, pear,
  pineapple, watermelon, and fruit is always listed in that order. Numbered weights have no unit. In a
  fruit-only riddle the hidden weights are counted in its lightest fruit, and the key says so.
- A pan holds at most 12 pieces. Its numbered weights are drawn as one, of at most 99.
- A distraction has one kind of fruit that's on no other scale, and it may have any letter.
- The question's scale is drawn tilted until its empty pan is filled.

### Keys
- The key keeps two habits, even where a trick would be shorter, as in medium-61. What both pans of a
  scale have in common is removed, all at once, before any other step uses that scale, and what the
  answer is measured in is never swapped away. The grade counts the shortest key that keeps them, and
  never overfills a pan.
- One step may remove several things, or swap several copies of one group. Reading off the answer
  isn't a step, or a use of a scale. So a key, such as medium-137's, may end on a scale whose pans
  still have something in common.
- The opening shows every scale and the question. Each step redraws them all but the distraction, in
  as many rows as they need. Captions stay inside the side margins.
- If a key has several sheets, each has the riddle's name and says which it is, as in "sheet 2 of 3".

### The extra question
- It asks about the first question's fruit together with 4 of one more kind. No scale has 4 of that
  kind on a pan, so the answer can't be read off. It's worded and measured like the first, and its
  answer is the total by the hidden weights, which may be more than a pan holds.
- That kind is the heaviest on the scales, leaving out a distraction's own fruit, any open fruit, and
  any that the first question mentions, which includes the fruit that its answer is counted in. So
  medium-1-d-x passes over its open watermelon, and asks about apples.
- There's none only if no kind is left to take, as in medium-13-x, whose name still ends in -x.
- It's printed straight after the first question. On the pupils' page it's below the first answer's
  blank, with a blank of its own.

### Worksheets
- The counts are three numbers in digits, with only commas between them.
- Any refusal of a worksheet's options names `--worksheet`. If `--extra` was given too, the error
  names both, whatever else is wrong.
- Riddles are numbered from 1, easy first. In each grade the first half, rounded up, have its
  smaller number of steps, and the rest its larger.
- These slots are filled in order. Each takes the riddle of its grade and options from the lowest
  seed that has the slot's number of steps and keeps rule 11. Every slot counts afresh from 1000 times
  the worksheet's seed.
- Every sheet of a key has its riddle's number, as in "No. 3".
- The answers are one sheet, with all that's printed but the last line. It has the worksheet's whole
  name, and each riddle's name, steps, answer and first step, with its distraction if any.
- Each of the pupils' sheets has a blank for a name and the premise, and says which it is, even if
  that's "sheet 1 of 1". Under a line across the sheet, each riddle has its number, its scales
  lettered as in its key, the question in words and on its scale, and a blank for the answer.

### Sheets and files
- A key's opening, each step and its answer stay whole on one sheet, and so does each riddle of a
  worksheet. A new sheet begins only when the next of them would break rule 8, going by the closest
  that pieces are ever drawn. Any two easy riddles fit on one pupils' sheet.
- The keys are saved first, then a worksheet's answers, and last what the pupils get. A run stops at
  the first file that can't be saved.
- Making a riddle again replaces its files. A different riddle never does.
