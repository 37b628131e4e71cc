// These tests run the real main on a simulated machine.
import file_details
import server/scenarios { check_concurrent, main_host, read_file, run_command, write_file }

fn with_tool(scene: fn()) { scenarios.run(main, autostart: false, scene) }

test "prints a riddle of the grade that's asked for" with scenarios {
  with_tool(() => {
    expect run_command("--seed 7").stdout.contains("Key (easy, ")
    expect run_command("--seed 7 --grade hard").stdout.contains("Key (hard, ")
  })
}

test "a random riddle can be made again from its number" with scenarios {
  with_tool(() => {
    first = run_command("")
    seed = first.stdout.lines()[0].strip_prefix("Riddle easy-") else panic("no number was printed")
    expect run_command("--seed {seed}") == first
  })
}

test "a wrong option is refused" with scenarios {
  with_tool(() => {
    for arguments in ["--grade tricky", "--seed 1.5", "--seed 99999999999999999999", "extra"] {
      refusal = run_command(arguments)
      expect refusal.exit_code == 2 and refusal.stdout == ""
    }
  })
}

test "saves the pictures here, or in a folder that it makes" with scenarios {
  with_tool(() => {
    expect run_command("--seed 7").exit_code == 0
    expect run_command("--seed 7 --out class/monday").exit_code == 0
    for kind in ["riddle", "key"] {
      page = read_file("easy-7-{kind}.svg") else panic("not saved")
      expect page.starts_with("<svg ") and page.contains("Answer:") == (kind == "key")
      expect read_file("class/monday/easy-7-{kind}.svg") == page
    }
  })
}

fn make_link(at: Path, target: Path) {
  main_host().edit_disk(disk => {
    with Fs, Disk, FileInfo, FileControl = edit disk { file_details.make_symlink(target, at) }
  })
}

test "the pictures go wherever the folder's name leads" with scenarios {
  with_tool(() => {
    write_file("class/notes", "")
    write_file("/drive/notes", "")
    make_link("near", "/here/class")
    make_link("far", "/drive")
    make_link("class/far", "/drive")
    make_link("/drive/back", "/here/class")
    (name, folder) = each(
      (".", "/here"),
      ("..", ""),
      ("class", "/here/class"),
      ("/drive", "/drive"),
      ("near", "/here/class"),
      ("far", "/drive"),
      ("class/far", "/drive"),
      ("/here/far", "/drive"),
      ("/drive/back", "/here/class"),
      ("far/back", "/here/class"),
    )

    below = each("", "/", "/new", "/new/week")
    run = run_command("--seed 7 --out {name}{below}")
    expect run.exit_code == 0 and run.stderr == ""
    for kind in ["riddle", "key"] {
      expect read_file("{folder}{below}/easy-7-{kind}.svg") is not none
    }
  })
}

test "a link in a picture's place can't be used to overwrite another file" with scenarios {
  with_tool(() => {
    write_file("marks.svg", "kept")
    make_link("./easy-7-{each("riddle", "key")}.svg", "marks.svg")
    expect run_command(each("--seed 7", "--seed 7 --out .")).exit_code == 1
    expect read_file("marks.svg") == "kept"
  })
}

test "says so if it can't save" with scenarios {
  with_tool(() => {
    write_file("taken", "")
    refusal = run_command("--out taken")
    expect refusal.exit_code == 1 and refusal.stdout == "" and refusal.stderr.contains("taken")
  })
}

test "a riddle with fruit only asks how many, and has files of its own" with scenarios {
  with_tool(() => {
    expect run_command("--seed 7 --fruit-only").stdout.contains("\nHow many ")
    expect read_file("easy-7-f-riddle.svg") is not none and read_file("easy-7-riddle.svg") is none
  })
}

test "there's a distraction only if the teacher asks for one" with scenarios {
  with_tool(() => {
    expect run_command("--seed 7").stdout.contains("Every scale is needed.")
    expect run_command("--seed 7 --distraction").stdout.contains(" is a distraction.")
    expect read_file("easy-7-d-key.svg") != read_file("easy-7-key.svg")
  })
}

test "two runs can save to one folder at once" (is_same_riddle: Bool) with scenarios {
  seed = if is_same_riddle { 7 } else { 8 }
  with_tool(() => check_concurrent("--seed 7 --out class", "--seed {seed} --out class"))
}
