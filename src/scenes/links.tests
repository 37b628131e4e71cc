// A link to a folder serves as that folder, and a link in a picture's place is refused.
import server/scenarios { read_file, run_command, write_file }
import ../main { make_link, take_pictures, with_tool, worksheet_files }

test "the pictures go wherever the folder's name leads" with scenarios {
  with_tool(() => {
    write_file("class/notes", "")
    write_file("/drive/notes", "")
    make_link("near", "/here/class")
    make_link("far", "/drive")
    make_link("class/far", "/drive")
    make_link("/drive/back", "/here/class")
    (name, folder) = each(
      (".", "/here"),
      ("..", ""),
      ("class", "/here/class"),
      ("/drive", "/drive"),
      ("near", "/here/class"),
      ("far", "/drive"),
      ("class/far", "/drive"),
      ("/here/far", "/drive"),
      ("/drive/back", "/here/class"),
      ("far/back", "/here/class"),
    )

    below = each("", "/", "/new", "/new/week")
    run = run_command("--seed 7 --out {name}{below}")
    expect run.exit_code == 0 and run.stderr == ""
    for kind in ["riddle", "key"] {
      expect read_file("{folder}{below}/easy-7-{kind}.svg") is not none
    }
  })
}

test "a link to a folder may have a name that ends in .svg" with scenarios {
  with_tool(() => {
    write_file("/drive/notes", "")
    make_link("pics.svg", "../drive")
    below = each("", "/monday")
    run = run_command("-s 7 -o pics.svg{below}")
    expect run.exit_code == 0 and run.stderr == ""
    expect read_file("/drive{below}/easy-7-riddle.svg") is not none
  })
}

// Which of the names that are tried below README.md keeps for the program's own pictures.
fn is_like_a_picture(start: Str, middle: Str, end: Str) -> Bool {
  is_of_a_riddle =
    start is "easy" | "medium" | "hard" and end is "-riddle.svg" | "-key.svg" | "-key-2.svg"
  is_of_a_worksheet = start == "worksheet"
    and end is "-key.svg" | "-key-2.svg" | "-answers.svg" | "-pupils.svg" | "-pupils-2.svg"
  middle != "" and (is_of_a_riddle or is_of_a_worksheet)
}

test "a link to a folder serves under any name that isn't like a picture's" with scenarios {
  with_tool(() => {
    write_file("/drive/notes", "")
    make_link("pics", "../drive")
    (options, below) = each(("-s 7", ""), ("-w 1,0,0 -s 7", "/monday"))
    usual = run_command("{options} -o pics{below}")
    pictures = take_pictures()
    expect usual.exit_code == 0 and pictures.size > 2

    start = each("easy", "medium", "hard", "worksheet", "pics", "my-easy", "*")
    middle = each("", "-7")
    for end in [
      ".svg",
      "-riddle.svg",
      "-riddles.svg",
      "-key.svg",
      "-key-2.svg",
      "-keys.svg",
      "-key.svg.old",
      "-answers.svg",
      "-pupils.svg",
      "-pupils-2.svg",
      "-pupils2.svg",
    ] {
      name = "{start}{middle}{end}"
      make_link("./{name}", "../drive")
      run = run_command("{options} -o {name}{below}")
      if is_like_a_picture(start, middle, end) {
        expect run.exit_code == 1
          and run.stdout == ""
          and take_pictures().keys() == ["/drive/notes"]
      } else {
        expect run == usual and take_pictures() == pictures
      }
    }
  })
}

test "a link in a picture's place can't be used to overwrite another file" with scenarios {
  with_tool(() => {
    write_file("marks.svg", "kept")
    make_link("./easy-7-{each("riddle", "key")}.svg", "marks.svg")
    expect run_command(each("--seed 7", "--seed 7 --out .")).exit_code == 1
    expect read_file("marks.svg") == "kept"
  })
}

test "a link in the place of a worksheet's file is refused, however it's reached" with scenarios {
  with_tool(() => {
    make_link("pics.svg", "../drive")
    (folder, option) = each(("here", ""), ("drive", "-o /drive"), ("drive", "-o pics.svg"))

    // The limits would let the program edit this file.
    write_file("/{folder}/easy-1-key.svg", "kept")
    blocked = worksheet_files[each(0..worksheet_files.size)]
    make_link("/{folder}/{blocked}", "easy-1-key.svg")
    refusal = run_command("-w 3,0,1 -s 7 -d {option}")
    expect refusal.exit_code == 1 and refusal.stdout == "" and refusal.stderr.contains(blocked)
    expect read_file("/{folder}/easy-1-key.svg") == "kept"
  })
}
