# Fruit on the Scales

Makes balance riddles for pupils who haven't met algebra yet. A riddle shows two to five level scales
of fruit, and one more with an empty pan and a question. Its key solves it by removing equal things,
sharing into equal groups and swapping equivalents, and redraws the scales after each step.

## Running it
Build it with `stet build`, which writes tmp/main.

    tmp/main                                            # a random easy riddle
    tmp/main --grade medium --seed 7 --out tmp/monday   # the same riddle every time
    tmp/main --grade hard --fruit-only --distraction

Each run saves two pictures, such as medium-7-riddle.svg for the pupils and medium-7-key.svg for the
teacher. Open them in a browser to print them. It also prints the riddle and its key in words.

| Option | What it does |
|-|-|
| `-g`, `--grade` | `easy` takes 2 or 3 steps, `medium` 4 or 5, and `hard` 6 or 7. The default is `easy`. These are the key's steps, and a pupil may find a shortcut (see NOTES.md). |
| `-s`, `--seed N` | Chooses the riddle. Each page carries its grade, seed and options, as in hard-7-f-d, so it can be made again. With other options, the same seed gives a different riddle. |
| `-f`, `--fruit-only` | Uses no numbered weights, and asks "How many strawberries balance 1 pear?" in place of "What weight balances 1 pear?" |
| `-d`, `--distraction` | Adds one scale that balances but isn't needed. The key says which. |
| `-o`, `--out FOLDER` | Saves the pictures there, and not in the current folder. |

It exits with 1 if it can't save or print, and with 2 for a wrong option.

## How sure it is
**Proved,** of every riddle before it's drawn or put into words:
- Each row of the key follows from the one before by just the removal, sharing or swap that its step
  names, with whole fruit that's really there. Putting that step into words is only tested.
- No step can unbalance a level scale or change the weight in the question's pan, whatever the fruit
  weighs. So if the riddle's scales have equal totals, all of the key's do.
- The scales determine the answer, without the distraction: any whole-number weights that fit them
  give the answer on the key's last scale.
- The key keeps the two habits in NOTES.md, and no shorter key keeps them without overfilling a pan.
  That holds for every grade and option.
- A pan only ever holds whole counts, and none is negative. It has at most 12 pieces, and its
  numbered weight is at most 99.

**Proved,** of how a pan's pile is laid out:
- Each piece is listed once, and there's a separate place over the dish for each. That the fruit's
  pictures fit those places, and that the SVG puts them there, is only tested.

**Checked on every run,** and proved never to be skipped:
- The hidden weights are positive whole numbers, and the riddle's scales have equal totals.
- The key's last row shows the answer.
- Every scale but the distraction is needed. For each, the program finds whole-number weights that
  fit all of the others and give a different answer.
- The key has 2 or 3 steps if easy was asked for, 4 or 5 if medium, and 6 or 7 if hard. There's a
  distraction only and always when one was asked for.

**Only tested,** on sample riddles:
- That the pictures and the words match the riddle. test/audit.py counts the fruit in the SVG files,
  and checks the rules again from those counts alone, with a search of its own for a shorter key.
  Every word on the pages, and all that's printed, has to be true of those counts.
- That a pupil can see it all. test/view.py draws the pages in Chromium, and checks that no piece is
  hidden or off its pan, and that no card or line covers another or leaves the page. It's skipped
  where Chromium isn't installed.
- That a riddle has two to five scales, that a fruit-only one has no numbered weight, that larger
  fruit is heavier, and that a distraction has a fruit of its own.
- That the options are read rightly, that a seed always gives the same riddle, and that its two
  files are saved in the folder that was named.
- That a riddle is always found. The program deals scales at random until one suits.

## The code
In src/, pans and boards have the arithmetic and the three steps. maker deals the scales, rivals
drops the spare ones, habits lists the steps to try, search finds the key, and riddles holds the
rules that the result has to keep. words, drawing and pages present it, with the fruit and the
colors in art/.
