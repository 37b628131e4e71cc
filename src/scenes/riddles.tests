// What a run for a single riddle prints, with each grade and option.
import server/scenarios { read_file, run_command }
import ../main { expect_printed, with_tool }

test "prints a riddle of the grade that's asked for" with scenarios {
  with_tool(() => {
    expect run_command("--seed 7").stdout.contains("Key (easy, ")
    expect run_command("--seed 7 --grade hard").stdout.contains("Key (hard, ")
  })
}

test "a random riddle can be made again from its number" with scenarios {
  with_tool(() => {
    first = run_command("")
    seed = first.stdout.lines()[0].strip_prefix("Riddle easy-") else panic("no number was printed")
    expect run_command("--seed {seed}") == first
  })
}

test "a riddle with fruit only asks how many, and has files of its own" with scenarios {
  with_tool(() => {
    expect run_command("--seed 7 --fruit-only").stdout.contains("\nHow many ")
    expect read_file("easy-7-f-riddle.svg") is not none and read_file("easy-7-riddle.svg") is none
  })
}

test "a fruit-only riddle's weights are counted in its lightest fruit" with scenarios {
  expect_printed(
    "--seed 1 --fruit-only",
    """
      Riddle easy-1-f
      Scale A: 3 lemons balance 2 strawberries and 1 pear.
      Scale B: 2 lemons balance 1 pear.
      How many strawberries balance 1 lemon?

      Key (easy, 2 steps)
      Every scale is needed.
      1. On the left pan of scale A, swap 2 lemons for 1 pear.
         Scale B shows that 2 lemons balance 1 pear.
      2. Remove 1 pear from both pans of scale A.
         Both pans lose the same, so they still balance.
      Answer: 1 lemon balances 2 strawberries.
         Scale A now shows this.
      Hidden weights, in strawberries: strawberry 1, lemon 2, pear 4.

      Saved easy-1-f-riddle.svg and easy-1-f-key.svg.

      """,
  )
}

test "there's a distraction only if the teacher asks for one" with scenarios {
  with_tool(() => {
    expect run_command("--seed 7").stdout.contains("Every scale is needed.")
    expect run_command("--seed 7 --distraction").stdout.contains(" is a distraction.")
    expect read_file("easy-7-d-key.svg") != read_file("easy-7-key.svg")
  })
}

test "a scale is needed even if whole numbers of the lightest fruit would do without it"
    with scenarios {
  expect_printed(
    "-s 298 -f",
    """
      Riddle easy-298-f
      Scale A: 3 bananas and 2 pears balance 12 strawberries.
      Scale B: 3 bananas balance 2 pears.
      How many strawberries balance 1 pear?

      Key (easy, 2 steps)
      Every scale is needed.
      1. On the left pan of scale A, swap 3 bananas for 2 pears.
         Scale B shows that 3 bananas balance 2 pears.
      2. Share each pan of scale A into 4 equal groups, and keep one.
         One group on the left balances one group on the right.
      Answer: 1 pear balances 3 strawberries.
         Scale A now shows this.
      Hidden weights, in strawberries: strawberry 1, banana 2, pear 3.

      Saved easy-298-f-riddle.svg and easy-298-f-key.svg.

      """,
  )
}

test "a key may end on a scale whose pans have something in common" with scenarios {
  expect_printed(
    "-g medium -s 137",
    """
      Riddle medium-137
      Scale A: 2 apples and 1 watermelon balance 3 strawberries, 1 apple and a weight of 4.
      Scale B: 3 strawberries, 1 apple and a weight of 2 balance 2 strawberries and 2 apples.
      Scale C: 1 strawberry and 2 apples balance a weight of 13.
      What weight balances 1 apple and 1 watermelon?

      Key (medium, 4 steps)
      Every scale is needed.
      1. Remove 1 apple from both pans of scale A.
         Both pans lose the same, so they still balance.
      2. Remove 2 strawberries and 1 apple from both pans of scale B.
         Both pans lose the same, so they still balance.
      3. On the question's pan, swap 1 apple and 1 watermelon for 3 strawberries and a weight of 4.
         Scale A shows that 1 apple and 1 watermelon balance 3 strawberries and a weight of 4.
      4. On the left pan of scale C, swap 2 apples for 2 strawberries and a weight of 4.
         Scale B shows that 1 apple balances 1 strawberry and a weight of 2.
      Answer: 1 apple and 1 watermelon balance a weight of 13.
         The question's pan now holds 3 strawberries and a weight of 4, and scale C shows what balances that.
      Hidden weights: strawberry 3, apple 5, watermelon 8.

      Saved medium-137-riddle.svg and the key's sheets, medium-137-key*.svg.

      """,
  )
}

test "a fruit that's only ever removed is open" with scenarios {
  expect_printed(
    "--grade medium --seed 13",
    """
      Riddle medium-13
      Scale A: 1 strawberry, 1 lemon and a weight of 8 balance 1 lemon and 1 apple.
      Scale B: 3 apples balance 2 strawberries and a weight of 26.
      What weight balances 1 strawberry and 1 apple?

      Key (medium, 5 steps)
      Every scale is needed.
      1. Remove 1 lemon from both pans of scale A.
         Both pans lose the same, so they still balance.
      2. On the left pan of scale B, swap 3 apples for 3 strawberries and a weight of 24.
         Scale A shows that 1 apple balances 1 strawberry and a weight of 8.
      3. Remove 2 strawberries and a weight of 24 from both pans of scale B.
         Both pans lose the same, so they still balance.
      4. On the question's pan, swap 1 apple for 1 strawberry and a weight of 8.
         Scale A shows that 1 apple balances 1 strawberry and a weight of 8.
      5. On the question's pan, swap 2 strawberries for a weight of 4.
         Scale B shows that 1 strawberry balances a weight of 2.
      Answer: 1 strawberry and 1 apple balance a weight of 12.
         The question's pan now holds a weight of 12, and its weight hasn't changed.
      Hidden weights: strawberry 2, lemon 4, apple 10.
      Other weights would also fit for: lemon. The answer stays the same.

      Saved medium-13-riddle.svg and medium-13-key.svg.

      """,
  )
}

test "every fruit may be open, though the answer isn't" with scenarios {
  expect_printed(
    "--grade medium --seed 2",
    """
      Riddle medium-2
      Scale A: 3 lemons and 1 apple balance 1 apple and 1 pear.
      Scale B: 2 apples and 1 pear balance 1 lemon and a weight of 20.
      What weight balances 1 lemon and 1 apple?

      Key (medium, 4 steps)
      Every scale is needed.
      1. Remove 1 apple from both pans of scale A.
         Both pans lose the same, so they still balance.
      2. On the left pan of scale B, swap 1 pear for 3 lemons.
         Scale A shows that 1 pear balances 3 lemons.
      3. Remove 1 lemon from both pans of scale B.
         Both pans lose the same, so they still balance.
      4. Share each pan of scale B into 2 equal groups, and keep one.
         One group on the left balances one group on the right.
      Answer: 1 lemon and 1 apple balance a weight of 10.
         Scale B now shows this.
      Hidden weights: lemon 3, apple 7, pear 9.
      Other weights would also fit for: lemon, apple, pear. The answer stays the same.

      Saved medium-2-riddle.svg and medium-2-key.svg.

      """,
  )
}

test "a fruit-only riddle may have an open fruit" with scenarios {
  expect_printed(
    "--grade medium --seed 3 --fruit-only",
    """
      Riddle medium-3-f
      Scale A: 5 strawberries and 3 pineapples balance 3 pineapples and 1 watermelon.
      Scale B: 6 strawberries and 2 apples balance 2 watermelons.
      How many strawberries balance 1 apple?

      Key (medium, 4 steps)
      Every scale is needed.
      1. Remove 3 pineapples from both pans of scale A.
         Both pans lose the same, so they still balance.
      2. Share each pan of scale B into 2 equal groups, and keep one.
         One group on the left balances one group on the right.
      3. On the right pan of scale B, swap 1 watermelon for 5 strawberries.
         Scale A shows that 1 watermelon balances 5 strawberries.
      4. Remove 3 strawberries from both pans of scale B.
         Both pans lose the same, so they still balance.
      Answer: 1 apple balances 2 strawberries.
         Scale B now shows this.
      Hidden weights, in strawberries: strawberry 1, apple 2, pineapple 4, watermelon 5.
      Other weights would also fit for: pineapple. The answer stays the same.

      Saved medium-3-f-riddle.svg and medium-3-f-key.svg.

      """,
  )
}

test "a distraction's fruit may be open" with scenarios {
  expect_printed(
    "--grade medium --seed 1 --distraction",
    """
      Riddle medium-1-d
      Scale A: 1 pineapple and a weight of 10 balance 3 apples.
      Scale B: 2 apples and 1 watermelon balance 1 watermelon and a weight of 12.
      Scale C: 1 pineapple and a weight of 6 balance 1 lemon and 1 watermelon.
      What weight balances 1 pineapple?

      Key (medium, 4 steps)
      Scale C is a distraction. It balances, but it isn't needed.
      1. Remove 1 watermelon from both pans of scale B.
         Both pans lose the same, so they still balance.
      2. Share each pan of scale B into 2 equal groups, and keep one.
         One group on the left balances one group on the right.
      3. On the right pan of scale A, swap 3 apples for a weight of 18.
         Scale B shows that 1 apple balances a weight of 6.
      4. Remove a weight of 10 from both pans of scale A.
         Both pans lose the same, so they still balance.
      Answer: 1 pineapple balances a weight of 8.
         Scale A now shows this.
      Hidden weights: lemon 5, apple 6, pineapple 8, watermelon 9.
      Other weights would also fit for: lemon, watermelon. The answer stays the same.

      Saved medium-1-d-riddle.svg and medium-1-d-key.svg.

      """,
  )
}

test "a key with five scales takes several sheets" with scenarios {
  expect_printed(
    "--grade hard --seed 18 --distraction",
    """
      Riddle hard-18-d
      Scale A: 3 strawberries and 2 apples balance a weight of 23.
      Scale B: 1 banana and a weight of 19 balance 1 apple and 2 pineapples.
      Scale C: 2 apples and 3 pineapples balance 1 banana and a weight of 34.
      Scale D: 1 strawberry balances a weight of 3.
      Scale E: 2 strawberries, 1 banana and a weight of 15 balance 1 apple and 2 watermelons.
      What weight balances 1 pineapple?

      Key (hard, 7 steps)
      Scale E is a distraction. It balances, but it isn't needed.
      1. On the left pan of scale A, swap 3 strawberries for a weight of 9.
         Scale D shows that 1 strawberry balances a weight of 3.
      2. Remove a weight of 9 from both pans of scale A.
         Both pans lose the same, so they still balance.
      3. Share each pan of scale A into 2 equal groups, and keep one.
         One group on the left balances one group on the right.
      4. On the left pan of scale C, swap 1 apple for a weight of 7.
         Scale A shows that 1 apple balances a weight of 7.
      5. Remove a weight of 7 from both pans of scale C.
         Both pans lose the same, so they still balance.
      6. On the left pan of scale C, swap 1 apple and 2 pineapples for 1 banana and a weight of 19.
         Scale B shows that 1 apple and 2 pineapples balance 1 banana and a weight of 19.
      7. Remove 1 banana and a weight of 19 from both pans of scale C.
         Both pans lose the same, so they still balance.
      Answer: 1 pineapple balances a weight of 8.
         Scale C now shows this.
      Hidden weights: strawberry 3, banana 4, apple 7, pineapple 8, watermelon 9.

      Saved hard-18-d-riddle.svg and the key's sheets, hard-18-d-key*.svg.

      """,
  )
}

test "a key with a long caption takes several sheets" with scenarios {
  expect_printed(
    "--grade hard --seed 2563",
    """
      Riddle hard-2563
      Scale A: 1 banana and 2 watermelons balance a weight of 28.
      Scale B: 2 pineapples and 2 watermelons balance a weight of 40.
      Scale C: 1 pineapple and 1 watermelon balance 2 strawberries, 2 bananas and a weight of 4.
      Scale D: 1 watermelon balances 1 strawberry and a weight of 9.
      What weight balances 1 strawberry?

      Key (hard, 7 steps)
      Every scale is needed.
      1. On the left pan of scale A, swap 2 watermelons for 2 strawberries and a weight of 18.
         Scale D shows that 1 watermelon balances 1 strawberry and a weight of 9.
      2. Remove a weight of 18 from both pans of scale A.
         Both pans lose the same, so they still balance.
      3. On the left pan of scale B, swap 2 pineapples and 2 watermelons for 4 strawberries, 4 bananas and a weight of 8.
         Scale C shows that 1 pineapple and 1 watermelon balance 2 strawberries, 2 bananas and a weight of 4.
      4. Remove a weight of 8 from both pans of scale B.
         Both pans lose the same, so they still balance.
      5. Share each pan of scale B into 4 equal groups, and keep one.
         One group on the left balances one group on the right.
      6. On the left pan of scale A, swap 1 strawberry and 1 banana for a weight of 8.
         Scale B shows that 1 strawberry and 1 banana balance a weight of 8.
      7. Remove a weight of 8 from both pans of scale A.
         Both pans lose the same, so they still balance.
      Answer: 1 strawberry balances a weight of 2.
         Scale A now shows this.
      Hidden weights: strawberry 2, banana 6, pineapple 9, watermelon 11.

      Saved hard-2563-riddle.svg and the key's sheets, hard-2563-key*.svg.

      """,
  )
}
