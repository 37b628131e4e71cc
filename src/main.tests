// The tests in scenes/ run the real main on a simulated machine, with a file for each topic. These
// are the helpers that they share.
import file_details
import server/scenarios { CommandResult, main_host, run_command }

pub fn with_tool(scene: fn()) { scenarios.run(main, autostart: false, scene) }

pub fn expect_printed(arguments: Str, stdout: Str) {
  with_tool(() => { expect run_command(arguments) == CommandResult { stdout } })
}

fn files_on_disk() -> Map<Text, List<u8>> {
  var files = Map<Text, List<u8>>()
  main_host().edit_disk(disk => { files = copy disk.files })
  files
}

pub fn saved_files() -> List<Text> { files_on_disk().keys().sorted() }

// Returns every file on the disk, and then removes those that are pictures.
pub fn take_pictures() -> Map<Text, List<u8>> {
  files = files_on_disk()
  main_host().edit_disk(disk => disk.files.retain((path, _) => not path.ends_with(".svg")))
  files
}

pub fn make_link(at: Path, target: Path) {
  main_host().edit_disk(disk => {
    with Fs, Disk, FileInfo, FileControl = edit disk { file_details.make_symlink(target, at) }
  })
}

// The files of `-w 3,0,1 -s 7 -d`, in the order that they're saved.
pub const worksheet_files: List<Text> = [
  "no1-key",
  "no2-key",
  "no3-key",
  "no4-key",
  "no4-key-2",
  "answers",
  "pupils",
  "pupils-2",
].map(ending => "worksheet-7-e3-m0-h1-d-{ending}.svg")
