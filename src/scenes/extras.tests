// What a run with --extra prints, and what it adds to the pages.
import server/scenarios { read_file, run_command }
import ../main { expect_printed, saved_files, with_tool }

test "an extra question follows the first, and its answer ends the key" with scenarios {
  expect_printed(
    "--seed 7 --extra",
    """
      Riddle easy-7-x
      Scale A: 1 pear balances a weight of 7.
      Scale B: 2 bananas and 2 pears balance a weight of 18.
      What weight balances 1 banana?
      Extra: What weight balances 1 banana and 4 pears?

      Key (easy, 3 steps)
      Every scale is needed.
      1. Share each pan of scale B into 2 equal groups, and keep one.
         One group on the left balances one group on the right.
      2. On the left pan of scale B, swap 1 pear for a weight of 7.
         Scale A shows that 1 pear balances a weight of 7.
      3. Remove a weight of 7 from both pans of scale B.
         Both pans lose the same, so they still balance.
      Answer: 1 banana balances a weight of 2.
         Scale B now shows this.
      Hidden weights: banana 2, pear 7.
      Extra answer: 1 banana and 4 pears balance a weight of 30.

      Saved easy-7-x-riddle.svg and easy-7-x-key.svg.

      """,
  )
}

test "a riddle with an extra question has files of its own, which agree on it" with scenarios {
  with_tool(() => {
    expect run_command("--seed 7 --extra").exit_code == 0
    expect saved_files() == ["easy-7-x-key.svg", "easy-7-x-riddle.svg"]
    page = read_file("easy-7-x-riddle.svg") else panic("not saved")
    key = read_file("easy-7-x-key.svg") else panic("not saved")
    expect page.contains(">Extra: What weight balances 1 banana and 4 pears?<")
    expect page.contains(">easy-7-x<") and not page.contains("weight of 30")
    expect key.contains(">Extra answer: 1 banana and 4 pears balance a weight of 30.<")
    expect key.contains(">Riddle easy-7-x (easy, 3 steps)<")
  })
}

test "a fruit-only riddle's extra question is counted in fruit" with scenarios {
  expect_printed(
    "-s 2 -f -x",
    """
      Riddle easy-2-f-x
      Scale A: 1 banana balances 2 strawberries.
      Scale B: 3 bananas and 1 pineapple balance 12 strawberries.
      How many strawberries balance 1 pineapple?
      Extra: How many strawberries balance 4 bananas and 1 pineapple?

      Key (easy, 2 steps)
      Every scale is needed.
      1. On the left pan of scale B, swap 3 bananas for 6 strawberries.
         Scale A shows that 1 banana balances 2 strawberries.
      2. Remove 6 strawberries from both pans of scale B.
         Both pans lose the same, so they still balance.
      Answer: 1 pineapple balances 6 strawberries.
         Scale B now shows this.
      Hidden weights, in strawberries: strawberry 1, banana 2, pineapple 6.
      Extra answer: 4 bananas and 1 pineapple balance 14 strawberries.

      Saved easy-2-f-x-riddle.svg and easy-2-f-x-key.svg.

      """,
  )
}

test "an extra question may be about three kinds, and go in a folder" with scenarios {
  expect_printed(
    "-g hard -s 8 -x --out monday",
    """
      Riddle hard-8-x
      Scale A: 1 lemon and a weight of 16 balance 1 lemon and 2 watermelons.
      Scale B: 1 pineapple balances 1 lemon and 1 pear.
      Scale C: 2 pears and 1 watermelon balance a weight of 18.
      Scale D: 1 lemon balances a weight of 2.
      What weight balances 1 pear and 1 pineapple?
      Extra: What weight balances 1 pear, 1 pineapple and 4 watermelons?

      Key (hard, 7 steps)
      Every scale is needed.
      1. Remove 1 lemon from both pans of scale A.
         Both pans lose the same, so they still balance.
      2. Share each pan of scale A into 2 equal groups, and keep one.
         One group on the left balances one group on the right.
      3. On the left pan of scale C, swap 1 watermelon for a weight of 8.
         Scale A shows that 1 watermelon balances a weight of 8.
      4. Remove a weight of 8 from both pans of scale C.
         Both pans lose the same, so they still balance.
      5. On the right pan of scale B, swap 1 lemon for a weight of 2.
         Scale D shows that 1 lemon balances a weight of 2.
      6. On the question's pan, swap 1 pineapple for 1 pear and a weight of 2.
         Scale B shows that 1 pineapple balances 1 pear and a weight of 2.
      7. On the question's pan, swap 2 pears for a weight of 10.
         Scale C shows that 2 pears balance a weight of 10.
      Answer: 1 pear and 1 pineapple balance a weight of 12.
         The question's pan now holds a weight of 12, and its weight hasn't changed.
      Hidden weights: lemon 2, pear 5, pineapple 7, watermelon 8.
      Extra answer: 1 pear, 1 pineapple and 4 watermelons balance a weight of 44.

      Saved hard-8-x-riddle.svg and the key's sheets, hard-8-x-key*.svg.

      """,
  )
}

test "an extra question goes with all of the other options" with scenarios {
  expect_printed(
    "-x -g hard -s 1 -f -d",
    """
      Riddle hard-1-f-d-x
      Scale A: 1 pear balances 2 strawberries and 1 banana.
      Scale B: 2 lemons balance 8 strawberries.
      Scale C: 1 lemon and 1 apple balance 10 strawberries.
      Scale D: 9 strawberries and 1 pear balance 2 lemons and 1 watermelon.
      Scale E: 6 strawberries and 1 lemon balance 2 bananas.
      How many strawberries balance 1 watermelon?
      Extra: How many strawberries balance 4 pears and 1 watermelon?

      Key (hard, 7 steps)
      Scale C is a distraction. It balances, but it isn't needed.
      1. Share each pan of scale B into 2 equal groups, and keep one.
         One group on the left balances one group on the right.
      2. On the right pan of scale D, swap 2 lemons for 8 strawberries.
         Scale B shows that 1 lemon balances 4 strawberries.
      3. Remove 8 strawberries from both pans of scale D.
         Both pans lose the same, so they still balance.
      4. On the left pan of scale E, swap 1 lemon for 4 strawberries.
         Scale B shows that 1 lemon balances 4 strawberries.
      5. Share each pan of scale E into 2 equal groups, and keep one.
         One group on the left balances one group on the right.
      6. On the right pan of scale A, swap 1 banana for 5 strawberries.
         Scale E shows that 1 banana balances 5 strawberries.
      7. On the left pan of scale D, swap 1 pear for 7 strawberries.
         Scale A shows that 1 pear balances 7 strawberries.
      Answer: 1 watermelon balances 8 strawberries.
         Scale D now shows this.
      Hidden weights, in strawberries: strawberry 1, lemon 4, banana 5, apple 6, pear 7, watermelon 8.
      Extra answer: 4 pears and 1 watermelon balance 36 strawberries.

      Saved hard-1-f-d-x-riddle.svg and the key's sheets, hard-1-f-d-x-key*.svg.

      """,
  )
}

test "a numbered weight may have the extra answer's number by chance" with scenarios {
  expect_printed(
    "-s 76 -x",
    """
      Riddle easy-76-x
      Scale A: 3 pineapples and 3 watermelons balance a weight of 27.
      Scale B: 2 pineapples and 2 watermelons balance 3 watermelons.
      What weight balances 1 pineapple?
      Extra: What weight balances 1 pineapple and 4 watermelons?

      Key (easy, 3 steps)
      Every scale is needed.
      1. Remove 2 watermelons from both pans of scale B.
         Both pans lose the same, so they still balance.
      2. On the left pan of scale A, swap 3 watermelons for 6 pineapples.
         Scale B shows that 1 watermelon balances 2 pineapples.
      3. Share each pan of scale A into 9 equal groups, and keep one.
         One group on the left balances one group on the right.
      Answer: 1 pineapple balances a weight of 3.
         Scale A now shows this.
      Hidden weights: pineapple 3, watermelon 6.
      Extra answer: 1 pineapple and 4 watermelons balance a weight of 27.

      Saved easy-76-x-riddle.svg and easy-76-x-key.svg.

      """,
  )
}

test "an extra question may need arithmetic as well as the three steps" with scenarios {
  expect_printed(
    "-g medium -s 51 -f -d -x",
    """
      Riddle medium-51-f-d-x
      Scale A: 2 apples and 1 pear balance 1 lemon, 2 bananas and 1 pineapple.
      Scale B: 10 lemons, 1 pear and 1 pineapple balance 3 apples and 1 pear.
      Scale C: 3 apples and 1 pineapple balance 2 lemons and 3 pineapples.
      How many lemons balance 1 pineapple?
      Extra: How many lemons balance 4 apples and 1 pineapple?

      Key (medium, 4 steps)
      Scale A is a distraction. It balances, but it isn't needed.
      1. Remove 1 pear from both pans of scale B.
         Both pans lose the same, so they still balance.
      2. Remove 1 pineapple from both pans of scale C.
         Both pans lose the same, so they still balance.
      3. On the left pan of scale C, swap 3 apples for 10 lemons and 1 pineapple.
         Scale B shows that 3 apples balance 10 lemons and 1 pineapple.
      4. Remove 2 lemons and 1 pineapple from both pans of scale C.
         Both pans lose the same, so they still balance.
      Answer: 1 pineapple balances 8 lemons.
         Scale C now shows this.
      Hidden weights, in lemons: lemon 1, banana 5, apple 6, pear 7, pineapple 8.
      Other weights would also fit for: banana, pear. The answer stays the same.
      Extra answer: 4 apples and 1 pineapple balance 32 lemons.

      Saved medium-51-f-d-x-riddle.svg and the key's sheets, medium-51-f-d-x-key*.svg.

      """,
  )
}

test "an extra question leaves out a distraction's own fruit" with scenarios {
  expect_printed(
    "--grade medium --seed 14 --distraction --extra",
    """
      Riddle medium-14-d-x
      Scale A: 1 apple balances 1 banana and a weight of 4.
      Scale B: 2 bananas balance a weight of 4.
      Scale C: 1 banana, 2 apples and a weight of 8 balance 1 apple and 2 pears.
      Scale D: 3 pears and 2 pineapples balance a weight of 42.
      What weight balances 1 pear?
      Extra: What weight balances 4 apples and 1 pear?

      Key (medium, 4 steps)
      Scale D is a distraction. It balances, but it isn't needed.
      1. Remove 1 apple from both pans of scale C.
         Both pans lose the same, so they still balance.
      2. On the left pan of scale C, swap 1 apple for 1 banana and a weight of 4.
         Scale A shows that 1 apple balances 1 banana and a weight of 4.
      3. On the left pan of scale C, swap 2 bananas for a weight of 4.
         Scale B shows that 2 bananas balance a weight of 4.
      4. Share each pan of scale C into 2 equal groups, and keep one.
         One group on the left balances one group on the right.
      Answer: 1 pear balances a weight of 8.
         Scale C now shows this.
      Hidden weights: banana 2, apple 6, pear 8, pineapple 9.
      Extra answer: 4 apples and 1 pear balance a weight of 32.

      Saved medium-14-d-x-riddle.svg and the key's sheets, medium-14-d-x-key*.svg.

      """,
  )
}

test "an extra question passes over an open kind for the heaviest that's fixed" with scenarios {
  expect_printed(
    "-g medium -s 1 -d -x",
    """
      Riddle medium-1-d-x
      Scale A: 1 pineapple and a weight of 10 balance 3 apples.
      Scale B: 2 apples and 1 watermelon balance 1 watermelon and a weight of 12.
      Scale C: 1 pineapple and a weight of 6 balance 1 lemon and 1 watermelon.
      What weight balances 1 pineapple?
      Extra: What weight balances 4 apples and 1 pineapple?

      Key (medium, 4 steps)
      Scale C is a distraction. It balances, but it isn't needed.
      1. Remove 1 watermelon from both pans of scale B.
         Both pans lose the same, so they still balance.
      2. Share each pan of scale B into 2 equal groups, and keep one.
         One group on the left balances one group on the right.
      3. On the right pan of scale A, swap 3 apples for a weight of 18.
         Scale B shows that 1 apple balances a weight of 6.
      4. Remove a weight of 10 from both pans of scale A.
         Both pans lose the same, so they still balance.
      Answer: 1 pineapple balances a weight of 8.
         Scale A now shows this.
      Hidden weights: lemon 5, apple 6, pineapple 8, watermelon 9.
      Other weights would also fit for: lemon, watermelon. The answer stays the same.
      Extra answer: 4 apples and 1 pineapple balance a weight of 32.

      Saved medium-1-d-x-riddle.svg and medium-1-d-x-key.svg.

      """,
  )
}

test "there's no extra question if the first has every kind" with scenarios {
  expect_printed(
    "-g medium -s 11 --extra",
    """
      Riddle medium-11-x
      Scale A: 3 bananas and 1 apple balance a weight of 13.
      Scale B: 1 apple balances 1 banana and a weight of 1.
      What weight balances 1 banana and 1 apple?

      Key (medium, 5 steps)
      Every scale is needed.
      1. On the left pan of scale A, swap 1 apple for 1 banana and a weight of 1.
         Scale B shows that 1 apple balances 1 banana and a weight of 1.
      2. Remove a weight of 1 from both pans of scale A.
         Both pans lose the same, so they still balance.
      3. Share each pan of scale A into 4 equal groups, and keep one.
         One group on the left balances one group on the right.
      4. On the question's pan, swap 1 apple for 1 banana and a weight of 1.
         Scale B shows that 1 apple balances 1 banana and a weight of 1.
      5. On the question's pan, swap 2 bananas for a weight of 6.
         Scale A shows that 1 banana balances a weight of 3.
      Answer: 1 banana and 1 apple balance a weight of 7.
         The question's pan now holds a weight of 7, and its weight hasn't changed.
      Hidden weights: banana 3, apple 4.
      This riddle has no extra question.

      Saved medium-11-x-riddle.svg and medium-11-x-key.svg.

      """,
  )
}

test "the fruit that an answer is counted in isn't taken for an extra question" with scenarios {
  expect_printed(
    "-g medium -s 36 -f -d -x",
    """
      Riddle medium-36-f-d-x
      Scale A: 2 apples balance 6 bananas.
      Scale B: 5 bananas and 1 pineapple balance 2 pineapples.
      Scale C: 2 pears balance 5 bananas and 1 apple.
      How many bananas balance 1 apple and 1 pineapple?

      Key (medium, 4 steps)
      Scale C is a distraction. It balances, but it isn't needed.
      1. Remove 1 pineapple from both pans of scale B.
         Both pans lose the same, so they still balance.
      2. Share each pan of scale A into 2 equal groups, and keep one.
         One group on the left balances one group on the right.
      3. On the question's pan, swap 1 apple for 3 bananas.
         Scale A shows that 1 apple balances 3 bananas.
      4. On the question's pan, swap 1 pineapple for 5 bananas.
         Scale B shows that 1 pineapple balances 5 bananas.
      Answer: 1 apple and 1 pineapple balance 8 bananas.
         The question's pan now holds 8 bananas, and its weight hasn't changed.
      Hidden weights, in bananas: banana 1, apple 3, pear 4, pineapple 5.
      This riddle has no extra question.

      Saved medium-36-f-d-x-riddle.svg and medium-36-f-d-x-key.svg.

      """,
  )
}

test "there's no extra question if every other kind is open" with scenarios {
  expect_printed(
    "-g medium -s 13 -x",
    """
      Riddle medium-13-x
      Scale A: 1 strawberry, 1 lemon and a weight of 8 balance 1 lemon and 1 apple.
      Scale B: 3 apples balance 2 strawberries and a weight of 26.
      What weight balances 1 strawberry and 1 apple?

      Key (medium, 5 steps)
      Every scale is needed.
      1. Remove 1 lemon from both pans of scale A.
         Both pans lose the same, so they still balance.
      2. On the left pan of scale B, swap 3 apples for 3 strawberries and a weight of 24.
         Scale A shows that 1 apple balances 1 strawberry and a weight of 8.
      3. Remove 2 strawberries and a weight of 24 from both pans of scale B.
         Both pans lose the same, so they still balance.
      4. On the question's pan, swap 1 apple for 1 strawberry and a weight of 8.
         Scale A shows that 1 apple balances 1 strawberry and a weight of 8.
      5. On the question's pan, swap 2 strawberries for a weight of 4.
         Scale B shows that 1 strawberry balances a weight of 2.
      Answer: 1 strawberry and 1 apple balance a weight of 12.
         The question's pan now holds a weight of 12, and its weight hasn't changed.
      Hidden weights: strawberry 2, lemon 4, apple 10.
      Other weights would also fit for: lemon. The answer stays the same.
      This riddle has no extra question.

      Saved medium-13-x-riddle.svg and medium-13-x-key.svg.

      """,
  )
}

test "saying that there's no extra question may take the key to another sheet" with scenarios {
  expect_printed(
    "-g medium -s 5 -fx",
    """
      Riddle medium-5-f-x
      Scale A: 3 lemons and 2 watermelons balance 9 strawberries, 1 apple and 1 watermelon.
      Scale B: 2 watermelons balance 6 strawberries and 2 apples.
      How many strawberries balance 1 lemon?

      Key (medium, 5 steps)
      Every scale is needed.
      1. Remove 1 watermelon from both pans of scale A.
         Both pans lose the same, so they still balance.
      2. Share each pan of scale B into 2 equal groups, and keep one.
         One group on the left balances one group on the right.
      3. On the left pan of scale A, swap 1 watermelon for 3 strawberries and 1 apple.
         Scale B shows that 1 watermelon balances 3 strawberries and 1 apple.
      4. Remove 3 strawberries and 1 apple from both pans of scale A.
         Both pans lose the same, so they still balance.
      5. Share each pan of scale A into 3 equal groups, and keep one.
         One group on the left balances one group on the right.
      Answer: 1 lemon balances 2 strawberries.
         Scale A now shows this.
      Hidden weights, in strawberries: strawberry 1, lemon 2, apple 3, watermelon 6.
      Other weights would also fit for: apple, watermelon. The answer stays the same.
      This riddle has no extra question.

      Saved medium-5-f-x-riddle.svg and the key's sheets, medium-5-f-x-key*.svg.

      """,
  )
}
