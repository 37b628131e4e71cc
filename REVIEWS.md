# Reviews

The owner has settled points 1 to 7 below. NOTES.md and README.md say what holds now.

## 2027-01-07, after `--extra` (1541f59)
No bug found.

### What was tried
- 36,000 riddles with `-x`, over every grade and option, with small, large and negative seeds. A
  separate checker read the printed words, and worked out the totals, the answer, the needed scales,
  the open fruit and the extra question again. None was wrong, and the slowest took 0.7 s.
- test/audit.py on 720 new riddles, each with and without `-x`. Six pages looked at in Chromium, and
  three printed to PDF, each on one page.
- 960 worksheets of twelve riddles. All were made, the slowest in 1.6 s, and their answers fit one sheet.
- About 50 odd command lines: seeds, counts, repeated and joined options, and `-x` with `-w`.
- Saving through links, with a link or a folder in a picture's place, over an emptied file, with a
  write cut short, and from eight runs at once. Printing to a full or closed output. No file was
  lost, and each failure gave an error and exit code 1.

### For the owner to decide
1. **The extra question isn't always the ticket's.** This is the open question in NOTES.md. On 2,174
   of 24,000 medium and hard riddles (9%), the scales leave the heaviest kind open, and 1,121 of
   those get no extra question (`-g medium -s 2 -x`). The ticket's question would have had many right
   answers there. Counting those with no other kind at all, 18% of medium riddles and 3% of hard
   ones leave a quick pupil with nothing more to do.
2. **The extra answer's number can be on the pupils' page by chance.** In `-s 76 -x`, scale A has
   3 pineapples and 3 watermelons against a weight of 27, the only number drawn. The extra question
   is about 1 pineapple and 4 watermelons, and its answer is 27 too. So a pupil who copies the number
   is marked right. This happens in 262 of 18,000 riddles with numbered weights. The ticket's rule
   gives just that question, and the 27 balances a different load, so it isn't counted as a bug. But
   rule 14 in NOTES.md, "never shows its answer", could be read as ruling it out.
3. **An extra question can be much harder than its riddle,** and the key gives no steps for it. With
   the first answer known, the added kind's weight took at most 3 of the key's steps in 1,552 of
   1,681 riddles. But `-g medium -s 31 -f -x` takes 9, after a first question of 4. In
   `-g medium -s 51 -f -d -x`, no steps reach it that keep the two habits and fit on the pans.
4. **A link to a folder is refused if it's in the current folder and its name ends in .svg.** After
   `ln -s ../drive pics.svg`, `-o pics.svg` exits with 1 and "access is denied". It's treated like a
   link in a picture's place, though NOTES.md says that the folder may be reached through a link.

The shortcuts that NOTES.md allows (medium-61), and keys that end on an untidy scale (medium-137),
are as it describes. The owner has settled those.

## 2027-01-07, a second look (9958da1)
No bug found. The four points above still stand.

### What was tried
- Every easy riddle that a random seed can give, which is a million with each choice of `-f` and
  `-d`, and also 400,000 medium and 40,000 hard ones. A throwaway `main` ran the same modules in a
  loop, with the extra question. A separate checker replayed each key from its words, and checked the
  totals, the order of weights, the distraction's own fruit and the extra question. None was wrong,
  and none panicked.
- Old seeds, against builds of three earlier commits. 2,400 riddles have the steps and pupils' page
  that they had at 6f79708, and all of the output that they had at fb98714 and 7401f6a. A worksheet
  for each of the 454 allowed counts is the same, byte for byte, as before `--extra`.
- 21 sheets printed to PDF in Chromium, and measured there. Each took one page. On A4 the tallest
  key had 4.51 mm and 6.07 points, and the tallest pupils' sheet 6.52 mm and 8.78 points. On US
  Letter, which isn't promised, they're about 6% smaller.
- test/view.py on 369 pages, most of them new, with the longest captions from the run above.
  test/lessons.py on 36 new worksheets.
- 400 worksheet runs that were sent a signal at a random moment, 61 of them while saving. No picture
  was cut short, and no pupils' sheet was left without its keys and answers. Running again gave the
  whole set, and removed any temporary file.
- About 110 odd names and layouts for `--out` and the current folder, such as wildcards, bytes that
  aren't text, `..` after a link, a loop of links, and a pipe or a hard link in a picture's place.

### For the owner to decide
5. **A browser's footer can tell pupils the grades, and that there's a distraction.** README.md says
   to print from a browser. After `-w 3,2,1 -s 7 -d`, Chromium's default footer puts the file's name,
   worksheet-7-e3-m2-h1-d-pupils.svg, on the pupils' sheet. The sheet itself gives nothing away, and
   the ticket chose the name. README.md could tell teachers to turn headers and footers off.
6. **In a fruit-only riddle, trying whole numbers can do without a "needed" scale.** In `-s 298 -f`,
   scale A has 3 bananas and 2 pears against 12 strawberries. If each fruit is a whole number of
   strawberries, as in the key's hidden weights, A alone gives the answer, 3. Yet scale B is kept,
   and the key says "Every scale is needed." This happens in 13 of 5,000 easy fruit-only riddles,
   and in none of 5,000 with numbered weights. It isn't counted as a bug, since strawberry 3,
   banana 4 and pear 12 also fit A, and give 4. But NOTES.md says that a scale is dropped if "a pupil
   could do without" it "by trying whole numbers". Dropping these would change some seeds' riddles,
   so the owner may prefer to reword that rule.
7. **Different worksheets can have the same heading.** `-w 3,2,1 -s 7`, with and without `-d`, are
   both "Worksheet 7" to the pupils, and all six answers differ. A teacher who gives one to each half
   of a class could mark from the wrong list. The ticket asks for that heading, and README.md says
   that the sheets carry only the seed, but doesn't suggest a different seed for each.
