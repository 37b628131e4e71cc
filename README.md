# Fruit on the Scales

Makes balance riddles for pupils who haven't met algebra yet. A riddle shows two to five level scales
of fruit, and one more with an empty pan and a question. Its key solves it by removing equal things,
sharing into equal groups and swapping equivalents, and redraws the scales after each step.

## Running it
Build it with `stet build`, which writes tmp/main.

    tmp/main                                            # a random easy riddle
    tmp/main --grade medium --seed 7 --out tmp/monday   # the same riddle every time
    tmp/main --grade hard --fruit-only --distraction
    tmp/main --seed 7 --extra                           # with a second question, for quick pupils
    tmp/main --worksheet 3,2,1 --seed 7                 # six riddles, for a whole lesson

A riddle's run saves a page for the pupils, such as medium-7-riddle.svg, and a key for the teacher, such as
medium-7-key.svg. A long key goes on in medium-7-key-2.svg and so on, so that each sheet can be read
on A4. Open them in a browser to print them. It also prints the riddle and its key in words.

The key ends with the hidden weights. If the scales leave some of them open, so that a pupil could
rightly find others, it says which.

An extra question asks about the first question's fruit together with 4 of one more kind: the heaviest
that the first doesn't mention, of those whose weight the scales fix. It has no picture or steps, and
its answer is the key's last line. Some medium and hard riddles have no such kind. Then the pupils get
just the first question, and the key says so.

**Try an extra question before you hand it out.** It may be much harder than its riddle, and may need
arithmetic as well as removing, sharing and swapping, as medium-51-f-d-x does.

A worksheet has several riddles that get harder. None is another in disguise, none repeats a question
with its answer, and neighbours have different answers. It saves a key for each, such as
worksheet-7-e3-m2-h1-no3-key.svg, one list to mark from, worksheet-7-e3-m2-h1-answers.svg, and the
sheets to photocopy, worksheet-7-e3-m2-h1-pupils.svg, -pupils-2.svg and so on. It also prints the
answers, each with its first step as a hint. Twelve hard riddles can take a few seconds.

**Give each group's worksheet its own seed.** Worksheets with the same seed have the same heading, such
as "Worksheet 7", whatever their counts and options, so one could be marked from the wrong list.

The names of a worksheet's files tell its grades, and whether there's a distraction. Chromium prints
the pupils' sheets with no header or footer, so the name stays off the paper. **In any other browser,
or an old Chromium, turn headers and footers off** before you print them.

| Option | What it does |
|-|-|
| `-g`, `--grade` | `easy` takes 2 or 3 steps, `medium` 4 or 5, and `hard` 6 or 7. The default is `easy`. These are the key's steps, and a pupil may find a shortcut (see NOTES.md). |
| `-w`, `--worksheet E,M,H` | Makes a worksheet of E easy, M medium and H hard riddles, 1 to 12 in all. It can't be given with `--grade` or `--extra`. The other options apply to each riddle. |
| `-s`, `--seed N` | Chooses the riddle. Each page carries its grade, seed and options, as in hard-7-f-d, so it can be made again. With `-f` or `-d`, the same seed gives a different riddle. A worksheet's seed is 0 to 999999. Its pupils' sheets carry only that, and its answers have its whole name. |
| `-f`, `--fruit-only` | Uses no numbered weights, and asks "How many strawberries balance 1 pear?" in place of "What weight balances 1 pear?" |
| `-d`, `--distraction` | Adds one scale that balances but isn't needed. The key says which. |
| `-x`, `--extra` | Adds a second question about the same scales, for pupils who finish early. The riddle is the one that the seed gives without it, and its name ends in -x. |
| `-o`, `--out FOLDER` | Saves the pictures there, and not in the current folder. |

It exits with 1 if it can't save or print, and with 2 for a wrong option.

### Links
The folder for `--out` may be reached through a link, such as one to a shared drive. The link may have
any name but these, which are kept for the program's own pictures. A `*` stands for any text, or none.

    easy-*-riddle.svg         easy-*-key.svg           easy-*-key-*.svg
    medium-*-riddle.svg       medium-*-key.svg         medium-*-key-*.svg
    hard-*-riddle.svg         hard-*-key.svg           hard-*-key-*.svg
    worksheet-*-answers.svg   worksheet-*-key.svg      worksheet-*-key-*.svg
    worksheet-*-pupils.svg    worksheet-*-pupils-*.svg

They're only kept in the current folder. There, a link to another folder is refused if it has such a
name, or leads out of a folder that has one. Rename it, or give `--out` the folder that it leads to.

A link in a picture's own place is always refused, so that it can't have another file overwritten.

## How sure it is
Two jobs that several of these rules rely on are only tested. One is putting a riddle and its key
into words and pictures. The other is listing the kinds of fruit in a riddle, from which the open
fruit and the extra question's kind are chosen.

**Proved,** of every riddle before it's drawn or put into words:
- Each row of the key follows from the one before by just the removal, sharing or swap that its step
  names, with whole fruit that's really there.
- No step can unbalance a level scale or change the weight in the question's pan, whatever the fruit
  weighs. So if the riddle's scales have equal totals, all of the key's do.
- The scales determine the answer, without the distraction: any whole-number weights that fit them
  give the answer on the key's last scale. That the key has no use for the distraction is checked on
  every run.
- The key keeps two habits: it removes what a scale's pans have in common before another step uses
  that scale, and it never swaps away what the answer is measured in. No shorter key keeps them
  without overfilling a pan.
- A pan only ever holds whole counts, and none is negative. It has at most 12 pieces, and its
  numbered weight is at most 99.
- A fruit is listed as open exactly when it could have another weight with all of the scales still
  level. The other weights have to be positive, but needn't be whole.

**Proved,** of an extra question before it's put into words:
- The scales determine its answer, without the distraction: any positive weights that fit them give
  that answer, which is the total by the hidden weights.
- It asks about the first question's fruit and 4 of one more kind. That kind is the heaviest that
  the first question doesn't mention, of those whose weight the scales fix without the distraction.
  If there's such a kind, there's an extra question.

**Proved,** of how a pan's pile is laid out:
- Every piece on the pan gets a place of its own over the dish, and none is left out or added. That
  the fruit's pictures fit those places, and that the SVG puts them there, is only tested.

**Proved,** of the riddles that are chosen for a worksheet:
- There are as many of each grade as were asked for, easy first. The first half of each grade,
  rounded up, have its smaller number of steps, so the steps never fall.
- No riddle is an earlier one with its fruit renamed or its scales and pans rearranged. Taking out
  the distraction, before they're compared, is only tested.
- No riddle repeats an earlier question with the same answer, and neighbours have different numbers
  for their answers.
- Each is the riddle that its seed and the worksheet's options give alone. The search for it takes
  the first seed that keeps those rules, counting from 1000 times the worksheet's. That the pupils'
  sheets, the answers and the keys give it the same number is only tested.

**Proved,** of how a key or a worksheet is shared among sheets. A part is a key's opening, a step or
its answer, or one of a worksheet's riddles.
- Each part stays whole on one sheet, in order, and a new sheet begins only when the next won't fit.
- No sheet is too tall to read on A4. That each part fits on a sheet by itself is checked on every
  run. That the SVG has the heights, spacing and lettering that the proof assumes is only tested.

**Proved,** of the command:
- If it can't print, whether a riddle, a worksheet's answers or the help, it exits with 1.
- If it can't save a picture, it prints no riddle or answers, and exits with 1.

**Checked on every run,** and proved never to be skipped:
- The hidden weights are positive whole numbers, and the riddle's scales have equal totals.
- The key's last row shows the answer.
- Every scale but the distraction is needed. For each, the program finds whole-number weights that
  fit all of the others and give a different answer.
- The key has 2 or 3 steps if easy was asked for, 4 or 5 if medium, and 6 or 7 if hard. There's a
  distraction only and always when one was asked for.

**Only tested,** on sample riddles:
- That the pictures and the words match the riddle. test/audit.py counts the fruit in the SVG files,
  and checks the rules again from those counts alone, with a search of its own for a shorter key.
  Every word on the pages, and all that's printed, has to be true of those counts.
- That `--extra` leaves the scales, first question, steps and grade as they were, that the pages and
  the printed words agree on the extra question, and that neither the pupils' page nor any one scale
  states its answer. A numbered weight may still have the same number by chance, as in easy-76-x.
  test/audit.py makes each riddle both ways, and chooses the kind again.
- That each sheet of a key prints on A4 with its pieces 4.5 mm apart and its lettering at 6 points,
  or more, and that the sheets show each step once, in order. test/audit.py measures that too.
- That a worksheet's pages and printed answers match its riddles, and that its pupils' sheets give
  nothing away. test/lessons.py chooses the riddles again, from those that the program makes one at
  a time, and checks every scale and word against them. It also measures the pupils' sheets, for
  6.5 mm and 8 points, and the answers' sheet.
- That Chromium, by default, prints a worksheet's pupils' sheet with no words but its own, on one
  upright A4 page, inside 10 mm margins and at those sizes. test/printout.py prints sheets to PDF
  and reads them back. It's skipped where Chromium isn't installed.
- That any two easy riddles fit on a pupils' sheet, and that the answers fit on one sheet.
- That a pupil can see it all. test/view.py draws the pages in Chromium, and checks that no piece is
  hidden or off its pan, that no card or line covers another or leaves the page, and that no line
  runs into a side margin. It's skipped where Chromium isn't installed.
- That a riddle has two to five scales, that a fruit-only one has no numbered weight, that larger
  fruit is heavier, and that a distraction has a fruit of its own.
- That the options are read rightly, and that a seed gives the riddle, steps and pupils' page that
  it always has. A worksheet comes out the same each time too.
- That the files are saved in the folder that was named, with the pupils' pages last. That a link to
  a folder serves as that folder, and that one in a picture's place is refused.
- That a riddle is always found. The program deals scales at random until one suits, and for a
  worksheet it tries seeds until one does.

## The code
In src/, pans and boards have the arithmetic and the three steps. maker deals the scales, rivals
drops the spare ones, habits lists the steps to try, search finds the key, and riddles holds the
rules that the result has to keep. leeway finds the open fruit, by the elimination in equations,
and extras chooses the extra question. worksheets chooses a lesson's riddles, and twins tells whether
two are the same in disguise. words, drawing and pages present it all, with the fruit and the colors
in art/, and sheets decides where each sheet ends.
