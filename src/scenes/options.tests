// The help, and the refusals. A wrong command line exits with 2, and its error names the option
// that's at fault.
import server/scenarios { CommandResult, run_command }
import ../main { expect_printed, saved_files, with_tool }

test "the help lists every option" with scenarios {
  expect_printed(
    "--help",
    """
      usage: fruit-scales [options]
      Makes a riddle about fruit on balanced scales, and a key that solves it step by step.
        -g, --grade NAME       easy (the default) takes 2 or 3 steps, medium 4 or 5, and hard 6 or 7 (one of easy, medium, hard)
        -w, --worksheet E,M,H  make a worksheet of so many easy, medium and hard riddles, 1 to 12 in all
        -s, --seed N           which riddle or worksheet to make, if not a random one
        -f, --fruit-only       use no numbered weights, and ask how many of the lightest fruit
        -d, --distraction      add one scale that balances but isn't needed
        -x, --extra            add a second question about the same scales, for pupils who finish early
        -o, --out FOLDER       the folder to save the pictures in, if not this one
        -h, --help

      """,
  )
}

test "a wrong option is refused" with scenarios {
  with_tool(() => {
    for arguments in ["--grade tricky", "--seed 1.5", "--seed 99999999999999999999", "extra"] {
      refusal = run_command(arguments)
      expect refusal.exit_code == 2 and refusal.stdout == ""
    }
  })
}

test "each refusal has its own words, and saves nothing" with scenarios {
  (arguments, message) = each(
    ("-g tricky", "--grade has to be one of easy, medium, hard"),
    ("-w 0,0,0", "--worksheet has to be three counts, such as 3,2,1, that make 1 to 12 in all"),
    ("-w 1,0,0 -s abc", "with --worksheet, --seed has to be an integer"),
    ("-w 1,0,0 -s 1000000", "with --worksheet, --seed has to be from 0 to 999999"),
    (
      "-w 1,0,0 -g easy",
      "with --worksheet, --grade can't be given, since the counts set the grades",
    ),
    ("-w 1,0,0 -x", "--extra can't be given with --worksheet, which already has harder riddles"),
    (
      "-s abc -xw 1,0,0",
      "--extra can't be given with --worksheet, which already has harder riddles",
    ),
  )

  with_tool(() => {
    stderr = "fruit-scales: {message} (see --help)\n"
    expect run_command(arguments) == CommandResult { exit_code: 2, stderr }
    expect saved_files().is_empty()
  })
}

test "other counts or seeds, or a grade, are refused with a worksheet" with scenarios {
  with_tool(() => {
    for arguments in [
      "--worksheet 5,5,3 --seed 7",
      "--grade easy --worksheet 2,0,0 --seed 7",
      "-w 0,0,0",
      "-w 13,0,0",
      "-w 1,1",
      "-w 1,1,1,1",
      "-w 1,,1",
      "-w 1,1,1,",
      "-w a,b,c",
      "-w 1.5,0,0",
      "-w -1,2,3",
      "-w +1,2,3",
      "-w 9223372036854775807,9223372036854775807,3",
      "-w 99999999999999999999,0,0",
      "--worksheet=",
      "-w",
      "-w 1,0,0 -s -1",
      "-w 1,0,0 -s 1000000",
      "-w 1,0,0 -s 99999999999999999999",
      "-s 1.5 --worksheet=1,0,0",
      "-s abc -fdw1,0,0",
      "-w 1,0,0 -g hard",
      "-g tricky -w 1,0,0",
    ] {
      refusal = run_command(arguments)
      expect refusal.exit_code == 2 and refusal.stdout == ""
      expect refusal.stderr.contains("--worksheet") and saved_files().is_empty()
    }
  })
}

test "a mistake without a worksheet isn't blamed on one" with scenarios {
  with_tool(() => {
    refusal = run_command("-s abc {each("", "-oweek", "-o week", "--width", "-hw")}")
    expect refusal.exit_code == 2 and not refusal.stderr.contains("--worksheet")
  })
}

test "an extra question is refused with a worksheet, whatever else is wrong" with scenarios {
  with_tool(() => {
    for arguments in [
      "--worksheet 3,2,1 --seed 7 --extra",
      "-x -w 1,0,0 -o class",
      "-fxdw1,0,0",
      "-x -w 1,0,0 -g hard",
      "-w 0,0,0 --extra",
      "-s abc -xw 1,0,0",
    ] {
      refusal = run_command(arguments)
      expect refusal.exit_code == 2 and refusal.stdout == "" and saved_files().is_empty()
      expect refusal.stderr.contains("--extra") and refusal.stderr.contains("--worksheet")
    }
  })
}

test "another mistake isn't blamed on an extra question" with scenarios {
  with_tool(() => {
    refusal = run_command(each("-x -s abc", "-w 0,0,0", "-w 0,0,0 -obox", "-w 0,0,0 -o x"))
    expect refusal.exit_code == 2 and not refusal.stderr.contains("--extra")
  })
}
