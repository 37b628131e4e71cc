# Fruit on the Scales

This program makes balance riddles for teachers whose pupils haven't met algebra yet. A riddle shows
two to five level scales of fruit, and one more with an empty pan and a question. Its key solves it by
removing equal things, sharing into equal groups and swapping equivalents.

## Making a riddle
Build the program with `stet build`, which writes tmp/main. Then run it:

    $ tmp/main --seed 7 --out tmp/monday
    Riddle easy-7
    Scale A: 1 pear balances a weight of 7.
    Scale B: 2 bananas and 2 pears balance a weight of 18.
    What weight balances 1 banana?

    Key (easy, 3 steps)
    Every scale is needed.
    1. Share each pan of scale B into 2 equal groups, and keep one.
       One group on the left balances one group on the right.
    2. On the left pan of scale B, swap 1 pear for a weight of 7.
       Scale A shows that 1 pear balances a weight of 7.
    3. Remove a weight of 7 from both pans of scale B.
       Both pans lose the same, so they still balance.
    Answer: 1 banana balances a weight of 2.
       Scale B now shows this.
    Hidden weights: banana 2, pear 7.

    Saved easy-7-riddle.svg and easy-7-key.svg.

The two pictures are now in tmp/monday. Open them in a browser to print them.
- **easy-7-riddle.svg is for the pupils.** It has the scales, the question and a blank for the answer.
- **easy-7-key.svg is for the teacher.** It redraws the scales after each step, and ends with the
  hidden weights. A long key goes on in a file that ends in -key-2.svg, and so on.

| Option | What it does |
|-|-|
| `-g`, `--grade NAME` | An `easy` riddle takes 2 or 3 steps, a `medium` one 4 or 5, and a `hard` one 6 or 7. The default is `easy`. These are the key's steps, and a pupil may find a shortcut. |
| `-s`, `--seed N` | Chooses the riddle, which is otherwise random. Its name, such as hard-7-f-d, has its grade, seed and options, so it can be made again. With `-f` or `-d`, the same seed gives a different riddle. |
| `-f`, `--fruit-only` | Uses no numbered weights, and asks for a number of the lightest fruit, as in "How many strawberries balance 1 pear?" |
| `-d`, `--distraction` | Adds one scale that balances but isn't needed. The key says which. |
| `-x`, `--extra` | Adds a second question about the same scales, for pupils who finish early. |
| `-w`, `--worksheet E,M,H` | Makes a worksheet of E easy, M medium and H hard riddles, 1 to 12 in all. |
| `-o`, `--out FOLDER` | Saves the pictures there, and not in the current folder. |

The program exits with 1 if it can't save or print, and with 2 for a wrong option.

### An extra question
With `--extra`, the riddle above is named easy-7-x, and also asks "What weight balances 1 banana and
4 pears?" That question has no picture or steps, and its answer is the key's last line. Some medium and
hard riddles can't have one. Then the pupils get just the first question, and the key says so.

**Try an extra question before you hand it out.** It may be much harder than its riddle, and may need
arithmetic as well as removing, sharing and swapping, as medium-51-f-d-x does.

## Making a worksheet
`tmp/main --worksheet 3,2,1 --seed 7 --out tmp/monday` makes six riddles that get harder. It prints
their answers, each with its first step as a hint. The files' names begin with worksheet-7-e3-m2-h1.
- **The pupils get the sheets that end in -pupils.svg,** -pupils-2.svg and so on.
- **The teacher marks from -answers.svg,** and has a key for each riddle, such as -no3-key.svg.

A worksheet's seed is from 0 to 999999. `-f` and `-d` apply to each of its riddles, and `--grade` and
`--extra` can't be given. Twelve hard riddles can take a few seconds.

**Give each group's worksheet its own seed.** Worksheets with the same seed have the same heading, such
as "Worksheet 7", whatever their counts and options, so one could be marked from the wrong list.

The names of a worksheet's files tell its grades, and whether there's a distraction. Chromium prints
the pupils' sheets with no header or footer, so the name stays off the paper. **In any other browser,
or an old Chromium, turn headers and footers off** before you print them.

## Saving through a link
The folder for `--out` may be reached through a link, such as one to a shared drive. The link may have
any name but these, which are kept for the program's own pictures. A `*` stands for any text, or none.

    easy-*-riddle.svg         easy-*-key.svg           easy-*-key-*.svg
    medium-*-riddle.svg       medium-*-key.svg         medium-*-key-*.svg
    hard-*-riddle.svg         hard-*-key.svg           hard-*-key-*.svg
    worksheet-*-answers.svg   worksheet-*-key.svg      worksheet-*-key-*.svg
    worksheet-*-pupils.svg    worksheet-*-pupils-*.svg

They're only kept in the current folder. There, a link to another folder is refused if it has such a
name, or leads out of a folder that has one. Rename it, or give `--out` the folder that it leads to.
A link in a picture's own place is always refused, so that it can't have another file overwritten.

## How sure it is
A riddle's reasoning is either proved or checked on every run. Putting it into words and pictures is
only tested.

**These rules are proved:**
- The scales determine the key's answer, and any extra answer, even without the distraction.
- Each step is just the removal, sharing or swap that it names, with whole fruit that's really there,
  and it keeps level scales level. No shorter key keeps the two habits in NOTES.md and fits on the pans.
- Of a riddle's kinds of fruit, the key's open ones are exactly those whose weight the scales don't
  fix, and the extra question's is chosen as NOTES.md says. Listing those kinds is only tested.
- A worksheet has the grades that were asked for, and its steps never fall. No riddle is another in
  disguise or repeats a question with its answer, and neighbours have different answers. Taking out
  the distraction, before riddles are compared, is only tested.
- A pan's pieces each get their own spot over the dish. A key, or a worksheet's riddles, are shared in
  order among sheets that aren't too tall to read on A4. That each step or riddle fits on a sheet is
  checked on every run, and that the pictures have the assumed positions and sizes is only tested.
- The program exits with 1 if it can't print. If it can't save a picture, it prints no riddle or
  answers, and exits with 1.

**These are checked on every run,** before anything is saved. The riddle's scales have equal totals,
with positive whole weights. Every scale is needed but a distraction, which is there only if it was
asked for, and which the key doesn't use. The key reaches the answer in its grade's number of steps.

**The rest is only tested,** on sample riddles and worksheets:
- The pictures and the words match the riddle, and the pupils' pages give nothing away. Scripts count
  the fruit in the SVG files, and solve each riddle and choose each worksheet again.
- Everything can be seen and read, on a screen and on paper. The tests that draw and print in Chromium
  are skipped where it isn't installed.
- A riddle is always found, and a seed gives the one that it always has.
- The options are read rightly, and the files are saved where they should be, through links too.

## The code
NOTES.md has the rules that the code has to keep. `stet prove` proves the claims, and
`stet test --scripts` runs the tests.

In src/, pans and boards have the arithmetic and the three steps. maker deals the scales, rivals drops
the spare ones, habits lists the steps to try, search finds the key, and riddles holds the rules that
the result has to keep. leeway finds the open fruit, by the elimination in equations. extras chooses
the extra question, and handouts joins it to its riddle. worksheets chooses a lesson's riddles, and
twins tells whether two are the same in disguise.

words and drawing turn scales into sentences and pictures, with the fruit and the colors in art/.
pages/ has a module for each of the four kinds of page, which share cards and drafts, and sheets decides
where each sheet ends.

Each module's tests are beside it. Those in src/scenes/ run the whole command on a simulated machine,
with a file for each topic, and the scripts in test/ run the built program.
