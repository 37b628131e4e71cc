// What a run with --worksheet prints.
import server/scenarios { run_command }
import ../main { expect_printed, with_tool }

test "a random worksheet can be made again from its number" with scenarios {
  with_tool(() => {
    first = run_command("-w 2,0,0")
    name = first.stdout.strip_prefix("Answers for worksheet-") else panic("no name was printed")
    expect run_command("-w 2,0,0 --seed {name.cut('-').0}") == first
  })
}

test "a worksheet's riddles get harder" with scenarios {
  expect_printed(
    "--worksheet 3,2,1 --seed 7",
    """
      Answers for worksheet-7-e3-m2-h1
      No. 1 (easy-7001, 2 steps): 1 banana balances a weight of 2.
         First step: On the left pan of scale B, swap 3 pears for a weight of 18.
      No. 2 (easy-7008, 2 steps): 1 watermelon balances a weight of 7.
         First step: On the left pan of scale A, swap 1 apple and 1 watermelon for a weight of 10.
      No. 3 (easy-7002, 3 steps): 1 banana balances a weight of 6.
         First step: Remove 1 lemon from both pans of scale B.
      No. 4 (medium-7001, 4 steps): 1 strawberry balances a weight of 2.
         First step: Remove 2 apples from both pans of scale A.
      No. 5 (medium-7000, 5 steps): 1 strawberry and 1 lemon balance a weight of 11.
         First step: Remove 1 strawberry from both pans of scale A.
      No. 6 (hard-7002, 6 steps): 1 lemon and 1 apple balance a weight of 7.
         First step: Remove 1 strawberry from both pans of scale A.
      Saved worksheet-7-e3-m2-h1-pupils*.svg, with its answers and keys.

      """,
  )
}

test "neighbours on a worksheet have different answers" with scenarios {
  expect_printed(
    "-w 6,0,0 -s 61",
    """
      Answers for worksheet-61-e6-m0-h0
      No. 1 (easy-61001, 2 steps): 1 lemon balances a weight of 6.
         First step: On the left pan of scale A, swap 2 strawberries for a weight of 6.
      No. 2 (easy-61004, 2 steps): 1 watermelon balances a weight of 4.
         First step: On the left pan of scale B, swap 1 lemon and 2 watermelons for a weight of 11.
      No. 3 (easy-61002, 2 steps): 1 watermelon balances a weight of 6.
         First step: On the left pan of scale A, swap 2 lemons for 1 watermelon and a weight of 4.
      No. 4 (easy-61000, 3 steps): 1 watermelon balances a weight of 7.
         First step: Share each pan of scale B into 2 equal groups, and keep one.
      No. 5 (easy-61015, 3 steps): 1 apple balances a weight of 2.
         First step: Remove 1 pineapple from both pans of scale B.
      No. 6 (easy-61025, 3 steps): 1 pear balances a weight of 6.
         First step: On the left pan of scale B, swap 1 pear for 3 bananas.
      Saved worksheet-61-e6-m0-h0-pupils*.svg, with its answers and keys.

      """,
  )
}

test "a worksheet's options apply to each riddle" with scenarios {
  expect_printed(
    "--worksheet 0,2,2 --seed 3 --fruit-only --distraction",
    """
      Answers for worksheet-3-e0-m2-h2-f-d
      No. 1 (medium-3000-f-d, 4 steps): 1 lemon balances 2 strawberries.
         Scale B is a distraction.
         First step: On the left pan of scale A, swap 1 watermelon for 3 strawberries and 2 lemons.
      No. 2 (medium-3001-f-d, 5 steps): 1 banana and 1 pear balance 8 strawberries.
         Scale A is a distraction.
         First step: Remove 1 pear from both pans of scale B.
      No. 3 (hard-3003-f-d, 6 steps): 1 lemon and 1 apple balance 5 strawberries.
         Scale C is a distraction.
         First step: Remove 2 pears from both pans of scale A.
      No. 4 (hard-3001-f-d, 7 steps): 1 pineapple balances 7 strawberries.
         Scale D is a distraction.
         First step: Share each pan of scale A into 2 equal groups, and keep one.
      Saved worksheet-3-e0-m2-h2-f-d-pupils*.svg, with its answers and keys.

      """,
  )
}

test "a worksheet's answers name each distraction" with scenarios {
  expect_printed(
    "-w 3,2,1 -s 7 -d",
    """
      Answers for worksheet-7-e3-m2-h1-d
      No. 1 (easy-7000-d, 2 steps): 1 apple balances a weight of 4.
         Scale C is a distraction.
         First step: On the left pan of scale A, swap 1 banana for a weight of 3.
      No. 2 (easy-7003-d, 2 steps): 1 pear balances a weight of 6.
         Scale C is a distraction.
         First step: On the left pan of scale A, swap 1 strawberry and 1 pear for a weight of 8.
      No. 3 (easy-7001-d, 3 steps): 1 strawberry balances a weight of 4.
         Scale C is a distraction.
         First step: Share each pan of scale A into 2 equal groups, and keep one.
      No. 4 (medium-7001-d, 4 steps): 1 lemon and 1 pineapple balance a weight of 12.
         Scale C is a distraction.
         First step: Remove 1 apple from both pans of scale D.
      No. 5 (medium-7000-d, 5 steps): 1 lemon balances a weight of 4.
         Scale C is a distraction.
         First step: On the left pan of scale A, swap 1 pear for 2 lemons.
      No. 6 (hard-7002-d, 6 steps): 1 pear balances a weight of 11.
         Scale D is a distraction.
         First step: On the left pan of scale B, swap 2 bananas for 2 lemons and a weight of 4.
      Saved worksheet-7-e3-m2-h1-d-pupils*.svg, with its answers and keys.

      """,
  )
}

test "a worksheet may have twelve riddles, from seed 0" with scenarios {
  expect_printed(
    "-w 12,0,0 -s 0 -d",
    """
      Answers for worksheet-0-e12-m0-h0-d
      No. 1 (easy-5-d, 2 steps): 1 pineapple balances a weight of 7.
         Scale A is a distraction.
         First step: On the left pan of scale B, swap 2 pears for a weight of 12.
      No. 2 (easy-6-d, 2 steps): 1 lemon balances a weight of 2.
         Scale A is a distraction.
         First step: On the left pan of scale C, swap 1 apple for 2 lemons.
      No. 3 (easy-23-d, 2 steps): 1 pear balances a weight of 4.
         Scale B is a distraction.
         First step: On the left pan of scale C, swap 1 watermelon for a weight of 7.
      No. 4 (easy-25-d, 2 steps): 1 strawberry balances a weight of 3.
         Scale A is a distraction.
         First step: On the left pan of scale C, swap 1 pear for a weight of 6.
      No. 5 (easy-26-d, 2 steps): 1 pear balances a weight of 6.
         Scale A is a distraction.
         First step: Remove 1 pear from both pans of scale C.
      No. 6 (easy-29-d, 2 steps): 1 lemon balances a weight of 3.
         Scale A is a distraction.
         First step: On the left pan of scale B, swap 1 watermelon for a weight of 6.
      No. 7 (easy-2-d, 3 steps): 1 banana balances a weight of 4.
         Scale C is a distraction.
         First step: Remove 1 banana from both pans of scale A.
      No. 8 (easy-7-d, 3 steps): 1 banana balances a weight of 2.
         Scale C is a distraction.
         First step: Share each pan of scale B into 2 equal groups, and keep one.
      No. 9 (easy-3-d, 3 steps): 1 strawberry balances a weight of 4.
         Scale A is a distraction.
         First step: Share each pan of scale C into 3 equal groups, and keep one.
      No. 10 (easy-8-d, 3 steps): 1 strawberry balances a weight of 2.
         Scale B is a distraction.
         First step: On the left pan of scale C, swap 2 watermelons for 4 strawberries and a weight of 4.
      No. 11 (easy-9-d, 3 steps): 1 apple balances a weight of 7.
         Scale C is a distraction.
         First step: Remove 1 lemon from both pans of scale A.
      No. 12 (easy-11-d, 3 steps): 1 pineapple balances a weight of 4.
         Scale C is a distraction.
         First step: On the left pan of scale A, swap 1 pineapple and 1 watermelon for a weight of 9.
      Saved worksheet-0-e12-m0-h0-d-pupils*.svg, with its answers and keys.

      """,
  )
}

test "a worksheet may skip a grade, and go in a folder" with scenarios {
  expect_printed(
    "--worksheet 1,0,1 --seed 999967 --out week",
    """
      Answers for worksheet-999967-e1-m0-h1
      No. 1 (easy-999967000, 2 steps): 1 pineapple balances a weight of 4.
         First step: Remove 2 pineapples from both pans of scale B.
      No. 2 (hard-999967006, 6 steps): 1 strawberry balances a weight of 2.
         First step: Remove 1 pear from both pans of scale A.
      Saved worksheet-999967-e1-m0-h1-pupils*.svg, with its answers and keys.

      """,
  )
}

test "the last counts that are given are used, even if they're joined to flags" with scenarios {
  expect_printed(
    "-w 5,0,0 -fdw 1,1,0 -s 999999",
    """
      Answers for worksheet-999999-e1-m1-h0-f-d
      No. 1 (easy-999999005-f-d, 2 steps): 1 pear balances 6 strawberries.
         Scale B is a distraction.
         First step: On the left pan of scale C, swap 3 pineapples for 3 strawberries and 3 pears.
      No. 2 (medium-999999002-f-d, 4 steps): 1 lemon and 1 pineapple balance 11 strawberries.
         Scale B is a distraction.
         First step: Remove 2 watermelons from both pans of scale A.
      Saved worksheet-999999-e1-m1-h0-f-d-pupils*.svg, with its answers and keys.

      """,
  )
}
