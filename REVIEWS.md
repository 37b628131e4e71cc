# Reviews

## 2027-01-07, after `--extra` (1541f59)
No bug found.

### What was tried
- 36,000 riddles with `-x`, over every grade and option, with small, large and negative seeds. A
  separate checker read the printed words, and worked out the totals, the answer, the needed scales,
  the open fruit and the extra question again. None was wrong, and the slowest took 0.7 s.
- test/audit.py on 720 new riddles, each with and without `-x`. Six pages looked at in Chromium, and
  three printed to PDF, each on one page.
- 960 worksheets of twelve riddles. All were made, the slowest in 1.6 s, and their answers fit one sheet.
- About 50 odd command lines: seeds, counts, repeated and joined options, and `-x` with `-w`.
- Saving through links, with a link or a folder in a picture's place, over an emptied file, with a
  write cut short, and from eight runs at once. Printing to a full or closed output. No file was
  lost, and each failure gave an error and exit code 1.

### For the owner to decide
1. **The extra question isn't always the ticket's.** This is the open question in NOTES.md. On 2,174
   of 24,000 medium and hard riddles (9%), the scales leave the heaviest kind open, and 1,121 of
   those get no extra question (`-g medium -s 2 -x`). The ticket's question would have had many right
   answers there. Counting those with no other kind at all, 18% of medium riddles and 3% of hard
   ones leave a quick pupil with nothing more to do.
2. **The extra answer's number can be on the pupils' page by chance.** In `-s 76 -x`, scale A has
   3 pineapples and 3 watermelons against a weight of 27, the only number drawn. The extra question
   is about 1 pineapple and 4 watermelons, and its answer is 27 too. So a pupil who copies the number
   is marked right. This happens in 262 of 18,000 riddles with numbered weights. The ticket's rule
   gives just that question, and the 27 balances a different load, so it isn't counted as a bug. But
   rule 14 in NOTES.md, "never shows its answer", could be read as ruling it out.
3. **An extra question can be much harder than its riddle,** and the key gives no steps for it. With
   the first answer known, the added kind's weight took at most 3 of the key's steps in 1,552 of
   1,681 riddles. But `-g medium -s 31 -f -x` takes 9, after a first question of 4. In
   `-g medium -s 51 -f -d -x`, no steps reach it that keep the two habits and fit on the pans.
4. **A link to a folder is refused if it's in the current folder and its name ends in .svg.** After
   `ln -s ../drive pics.svg`, `-o pics.svg` exits with 1 and "access is denied". It's treated like a
   link in a picture's place, though NOTES.md says that the folder may be reached through a link.

The shortcuts that NOTES.md allows (medium-61), and keys that end on an untidy scale (medium-137),
are as it describes. The owner has settled those.
