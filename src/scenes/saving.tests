// Where the pictures go, and what happens when a save fails or two runs meet.
import server/scenarios { CommandResult, check_concurrent, read_file, run_command, write_file }
import ../main { expect_printed, saved_files, with_tool, worksheet_files }

test "saves the pictures here, or in a folder that it makes" with scenarios {
  with_tool(() => {
    expect run_command("--seed 7").exit_code == 0
    expect run_command("--seed 7 --out class/monday").exit_code == 0
    for kind in ["riddle", "key"] {
      page = read_file("easy-7-{kind}.svg") else panic("not saved")
      expect page.starts_with("<svg ") and page.contains("Answer:") == (kind == "key")
      expect read_file("class/monday/easy-7-{kind}.svg") == page
    }
  })
}

test "a worksheet saves its keys, answers and pupils' sheets, and nothing else" with scenarios {
  with_tool(() => {
    expect run_command("-w 3,0,1 -s 7 -d --out class/week").exit_code == 0
    expect saved_files() == worksheet_files.map(name => "class/week/{name}").sorted()
  })
}

test "making a riddle again replaces its page" with scenarios {
  with_tool(() => {
    write_file("medium--3-riddle.svg", "An old page.\n")
    stdout = """
      Riddle medium--3
      Scale A: 1 strawberry and a weight of 15 balance 2 pineapples.
      Scale B: 3 strawberries and 2 pineapples balance a weight of 27.
      What weight balances 1 pineapple?

      Key (medium, 5 steps)
      Every scale is needed.
      1. On the left pan of scale B, swap 2 pineapples for 1 strawberry and a weight of 15.
         Scale A shows that 2 pineapples balance 1 strawberry and a weight of 15.
      2. Remove a weight of 15 from both pans of scale B.
         Both pans lose the same, so they still balance.
      3. Share each pan of scale B into 4 equal groups, and keep one.
         One group on the left balances one group on the right.
      4. On the left pan of scale A, swap 1 strawberry for a weight of 3.
         Scale B shows that 1 strawberry balances a weight of 3.
      5. Share each pan of scale A into 2 equal groups, and keep one.
         One group on the left balances one group on the right.
      Answer: 1 pineapple balances a weight of 9.
         Scale A now shows this.
      Hidden weights: strawberry 3, pineapple 9.

      Saved medium--3-riddle.svg and medium--3-key.svg.

      """
    expect run_command("-s -3 -g medium") == CommandResult { stdout }
    expect saved_files() == ["medium--3-key.svg", "medium--3-riddle.svg"]
    page = read_file("medium--3-riddle.svg") else panic("not saved")
    expect page.starts_with("<svg ") and page.contains(">What weight balances 1 pineapple?<")
  })
}

test "a folder's name may end in .svg" with scenarios {
  with_tool(() => {
    write_file("pics.svg/note.txt", "Monday\n")
    stdout = """
      Riddle easy-7
      Scale A: 1 pear balances a weight of 7.
      Scale B: 2 bananas and 2 pears balance a weight of 18.
      What weight balances 1 banana?

      Key (easy, 3 steps)
      Every scale is needed.
      1. Share each pan of scale B into 2 equal groups, and keep one.
         One group on the left balances one group on the right.
      2. On the left pan of scale B, swap 1 pear for a weight of 7.
         Scale A shows that 1 pear balances a weight of 7.
      3. Remove a weight of 7 from both pans of scale B.
         Both pans lose the same, so they still balance.
      Answer: 1 banana balances a weight of 2.
         Scale B now shows this.
      Hidden weights: banana 2, pear 7.

      Saved easy-7-riddle.svg and easy-7-key.svg.

      """
    expect run_command("-s 7 -o pics.svg") == CommandResult { stdout }
    expect saved_files()
      == ["easy-7-key.svg", "easy-7-riddle.svg", "note.txt"].map(name => "pics.svg/{name}")
  })
}

test "a new folder may be inside one whose name ends in .svg" with scenarios {
  expect_printed(
    "-w 2,1,0 -s 12 -f -o pics.svg/monday",
    """
      Answers for worksheet-12-e2-m1-h0-f
      No. 1 (easy-12003-f, 2 steps): 1 pineapple balances 4 bananas.
         First step: On the left pan of scale B, swap 1 watermelon for 7 bananas.
      No. 2 (easy-12000-f, 3 steps): 1 apple balances 5 lemons.
         First step: Share each pan of scale B into 2 equal groups, and keep one.
      No. 3 (medium-12000-f, 4 steps): 1 watermelon balances 7 bananas.
         First step: Share each pan of scale C into 2 equal groups, and keep one.
      Saved worksheet-12-e2-m1-h0-f-pupils*.svg, with its answers and keys.

      """,
  )
}

test "says so if it can't save" with scenarios {
  with_tool(() => {
    write_file("taken", "")
    refusal = run_command("--out taken")
    expect refusal.exit_code == 1 and refusal.stdout == "" and refusal.stderr.contains("taken")
  })
}

test "the pupils' page isn't saved unless every sheet of its key is" with scenarios {
  with_tool(() => {
    (options, name, sheet) = each(
      ("--seed 18 --distraction", "hard-18-d", "key"),
      ("--seed 18 --distraction", "hard-18-d", "key-2"),
      ("--seed 1 --fruit-only --distraction", "hard-1-f-d", "key-3"),
    )

    blocked = "{name}-{sheet}.svg"
    write_file("{blocked}/note.txt", "A folder is in the sheet's place.\n")
    refusal = run_command("--grade hard {options}")
    expect refusal.exit_code == 1 and refusal.stdout == "" and refusal.stderr.contains(blocked)
    expect read_file("{name}-riddle.svg") is none
  })
}

test "a worksheet stops at the first file that can't be saved" with scenarios {
  with_tool(() => {
    at = each(0..worksheet_files.size)
    note = "{worksheet_files[at]}/note.txt"
    write_file(note, "A folder is in the sheet's place.\n")
    refusal = run_command("-w 3,0,1 -s 7 -d")
    expect refusal.exit_code == 1 and refusal.stdout == ""
    expect refusal.stderr.contains(worksheet_files[at])
    expect saved_files() == (worksheet_files[..at] + [note]).sorted()
  })
}

test "no answers are printed if their sheet can't be saved" with scenarios {
  with_tool(() => {
    blocked = "worksheet-7-e2-m0-h0-answers.svg"
    write_file("{blocked}/note.txt", "A folder is in the answers' place.\n")
    refusal = run_command("--worksheet 2,0,0 --seed 7")
    expect refusal.exit_code == 1 and refusal.stdout == "" and refusal.stderr.contains(blocked)
  })
}

test "two runs can save to one folder at once" (is_same_riddle: Bool) with scenarios {
  seed = if is_same_riddle { 7 } else { 8 }
  with_tool(() => check_concurrent("--seed 7 --out class", "--seed {seed} --out class"))
}

test "two runs can save the same sheets at once" with scenarios {
  set_time_limit(120s)
  with_tool(() => check_concurrent("-g hard -s 2563", "-g hard -s 2563"))
}

test "two runs can save worksheets to one folder at once" (is_same: Bool) with scenarios {
  seed = if is_same { 7 } else { 8 }
  with_tool(() => check_concurrent("-w 2,0,0 -s 7 -o class", "-w 2,0,0 -s {seed} -o class"))
}
