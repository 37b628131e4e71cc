import cli
import io
import ./maker { Order }
import ./pages
import ./riddles { Grade }
import ./words

// Makes a riddle about fruit on balanced scales, and a key that solves it step by step.
data Options {
  grade: Grade = :easy,  // easy takes 2 or 3 steps, medium 4 or 5, and hard 6 or 7
  seed: Int?,            // which riddle to make, if not a random one
  fruit_only: Bool,      // use no numbered weights, and ask how many of the lightest fruit
  distraction: Bool,     // add one scale that balances but isn't needed
  out: cli.File?,        // the folder to save the pictures in, if not this one
}

Options is cli.Cli {
  grade as "-g --grade",
  seed as "-s --seed N",
  fruit_only as "-f --fruit-only",
  distraction as "-d --distraction",
  out as "-o --out FOLDER"
}

// A seed that's chosen for the teacher is short enough to copy from a printed page.
const random_seed_count = 1_000_000

fn picture_path(out: cli.File?, name: Str) -> Path {
  if out is some(folder) { "{folder.path()}/{name}.svg" } else { "./{name}.svg" }
}

fn run(order: Order, out: cli.File?) {
  riddle = maker.make(order)
  name = order.name()
  riddle_name = "{name}-riddle"
  key_name = "{name}-key"
  if out is some(folder) { io.make_folders(folder.path()) }

  // The key comes first, so that a run that's cut short leaves no riddle without one.
  key_sheets = pages.key_sheets(riddle, name)
  for index, sheet in key_sheets {
    io.save(picture_path(out, if index == 0 { key_name } else { "{key_name}-{index + 1}" }), sheet)
  }

  io.save(picture_path(out, riddle_name), pages.riddle_page(riddle, name))
  key_files = if key_sheets.size > 1 { "the key's sheets, {key_name}*" } else { key_name }
  io.write_stdout(
    "Riddle {name}\n{words.transcript(riddle)}\nSaved {riddle_name}.svg and {key_files}.svg.\n"
  )
}

fn help_or_refuse(stop: cli.Error) -> u8 {
  if stop.reason is not :help { return cli.report(stop) }
  io.write_stdout(stop.help.map(line => "{line}\n").join("")) catch e { return report_failure(e) }
  0
}

fn report_failure(failure: io.Error) -> u8 { io.report(1, "fruit-scales: {failure}") }

fn main() -> u8 {
  // Only `write_stdout` can say that its output was lost. cli would print by `Console.line`.
  claim never uses Console except [io.write_stdout, cli.read, cli.report]
  claim Console.line never called
  claim if io.write_stdout failed _ { result == 1 }

  options = cli.read<Options>("fruit-scales", prints_help: false) catch e {
    return help_or_refuse(e)
  }

  order = Order {
    seed: options.seed else Random.below(random_seed_count),
    grade: options.grade,
    fruit_only: options.fruit_only,
    distraction: options.distraction,
  }

  run(order, options.out) catch e { return report_failure(e) }
  0
}
