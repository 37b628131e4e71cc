// A wrong command line exits with 2, and its error names the option that's at fault.
import server/scenarios { run_command }
import ../main { saved_files, with_tool }

test "a wrong option is refused" with scenarios {
  with_tool(() => {
    for arguments in ["--grade tricky", "--seed 1.5", "--seed 99999999999999999999", "extra"] {
      refusal = run_command(arguments)
      expect refusal.exit_code == 2 and refusal.stdout == ""
    }
  })
}

test "other counts or seeds, or a grade, are refused with a worksheet" with scenarios {
  with_tool(() => {
    for arguments in [
      "--worksheet 5,5,3 --seed 7",
      "--grade easy --worksheet 2,0,0 --seed 7",
      "-w 0,0,0",
      "-w 13,0,0",
      "-w 1,1",
      "-w 1,1,1,1",
      "-w 1,,1",
      "-w 1,1,1,",
      "-w a,b,c",
      "-w 1.5,0,0",
      "-w -1,2,3",
      "-w +1,2,3",
      "-w 9223372036854775807,9223372036854775807,3",
      "-w 99999999999999999999,0,0",
      "--worksheet=",
      "-w",
      "-w 1,0,0 -s -1",
      "-w 1,0,0 -s 1000000",
      "-w 1,0,0 -s 99999999999999999999",
      "-s 1.5 --worksheet=1,0,0",
      "-s abc -fdw1,0,0",
      "-w 1,0,0 -g hard",
      "-g tricky -w 1,0,0",
    ] {
      refusal = run_command(arguments)
      expect refusal.exit_code == 2 and refusal.stdout == ""
      expect refusal.stderr.contains("--worksheet") and saved_files().is_empty()
    }
  })
}

test "a mistake without a worksheet isn't blamed on one" with scenarios {
  with_tool(() => {
    refusal = run_command(each("-s abc", "-s abc -oweek", "-s abc -o week", "-s abc --width"))
    expect refusal.exit_code == 2 and not refusal.stderr.contains("--worksheet")
  })
}

test "an extra question is refused with a worksheet, whatever else is wrong" with scenarios {
  with_tool(() => {
    for arguments in [
      "--worksheet 3,2,1 --seed 7 --extra",
      "-x -w 1,0,0 -o class",
      "-fxdw1,0,0",
      "-x -w 1,0,0 -g hard",
      "-w 0,0,0 --extra",
      "-s abc -xw 1,0,0",
    ] {
      refusal = run_command(arguments)
      expect refusal.exit_code == 2 and refusal.stdout == "" and saved_files().is_empty()
      expect refusal.stderr.contains("--extra") and refusal.stderr.contains("--worksheet")
    }
  })
}

test "another mistake isn't blamed on an extra question" with scenarios {
  with_tool(() => {
    refusal = run_command(each("-x -s abc", "-w 0,0,0", "-w 0,0,0 -obox", "-w 0,0,0 -o x"))
    expect refusal.exit_code == 2 and not refusal.stderr.contains("--extra")
  })
}
