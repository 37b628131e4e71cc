import cli
import io
import ./handouts { Handout }
import ./maker { Order }
import ./pages/answers_sheet
import ./pages/key_sheets
import ./pages/pupils_sheets
import ./pages/riddle_page
import ./riddles { Grade }
import ./words
import ./worksheets { Mix, Plan, Seed }

// Makes a riddle about fruit on balanced scales, and a key that solves it step by step.
data Options {
  grade: Grade?,    // easy (the default) takes 2 or 3 steps, medium 4 or 5, and hard 6 or 7
  worksheet: Mix?,  // make a worksheet of so many easy, medium and hard riddles, 1 to 12 in all
  seed: Int?,       // which riddle or worksheet to make, if not a random one
  flags: Flags,
  out: cli.File?,  // the folder to save the pictures in, if not this one
}

Options is cli.Cli {
  grade as "-g --grade",
  worksheet as "-w --worksheet E,M,H",
  seed as "-s --seed N",
  out as "-o --out FOLDER"
}

// The options that take no value.
data Flags {
  fruit_only: Bool,   // use no numbered weights, and ask how many of the lightest fruit
  distraction: Bool,  // add one scale that balances but isn't needed
  extra: Bool,        // add a second question about the same scales, for pupils who finish early
}

Flags is cli.Cli {
  fruit_only as "-f --fruit-only", distraction as "-d --distraction", extra as "-x --extra"
}

// The options that don't suit a worksheet.
table Conflict | message: LogLine {
  extra        | "--extra can't be given with --worksheet, which already has harder riddles"
  grade        | "with --worksheet, --grade can't be given, since the counts set the grades"
  seed         | "with --worksheet, --seed has to be from 0 to 999999"
}

// A seed that's chosen for the teacher is short enough to copy from a printed page.
const random_seed_count = 1_000_000

fn Options.order(self, seed: Int) -> Order {
  Flags { fruit_only, distraction, .. } = @flags
  Order { seed, grade: @grade else :easy, fruit_only, distraction }
}

fn Options.plan(self, mix: Mix, seed: Int) -> Plan {
  Flags { fruit_only, distraction, extra } = @flags
  if extra { fail Conflict.extra }
  if @grade is not none { fail Conflict.grade }
  Plan { mix, seed: Seed.of(seed) else fail Conflict.seed, fruit_only, distraction }
}

fn picture_path(out: cli.File?, name: Str) -> Path {
  if out is some(folder) { "{folder.path()}/{name}.svg" } else { "./{name}.svg" }
}

// The first sheet is saved as `name`, and the others as `name`-2 and so on.
fn save_sheets(out: cli.File?, name: Str, sheets: [Text]) {
  for index, sheet in sheets {
    io.save(picture_path(out, if index == 0 { name } else { "{name}-{index + 1}" }), sheet)
  }
}

fn run_riddle(order: Order, wants_extra: Bool, out: cli.File?) {
  handout = handouts.prepare(order, wants_extra)
  riddle_name = "{handout.name}-riddle"
  key_name = "{handout.name}-key"
  if out is some(folder) { io.make_folders(folder.path()) }

  // The key comes first, so that a run that's cut short leaves no riddle without one.
  key = key_sheets.draw(handout)
  save_sheets(out, key_name, key)
  io.save(picture_path(out, riddle_name), riddle_page.draw(handout))
  key_files = if key.size > 1 { "the key's sheets, {key_name}*" } else { key_name }
  io.write_stdout("{words.transcript(handout)}\nSaved {riddle_name}.svg and {key_files}.svg.\n")
}

fn run_worksheet(plan: Plan, out: cli.File?) {
  entries = worksheets.choose(plan)
  name = plan.name()
  if out is some(folder) { io.make_folders(folder.path()) }

  // The pupils' sheets come last, so that a run that's cut short leaves none that can't be marked.
  for index, entry in entries {
    handout = Handout { name: entry.order.name(), riddle: entry.riddle }
    save_sheets(out, "{name}-no{index + 1}-key", key_sheets.draw(handout, words.number(index)))
  }

  answers = words.answers(name, entries)
  io.save(picture_path(out, "{name}-answers"), answers_sheet.draw(answers))
  starts = entries.map(entry => entry.riddle.start)
  save_sheets(out, "{name}-pupils", pupils_sheets.draw(plan.seed, starts))
  io.write_stdout("{answers.transcript()}Saved {name}-pupils*.svg, with its answers and keys.\n")
}

fn is_flag(letter: u8) -> Bool {
  _ = cli.parse<Flags>("fruit-scales", ["-{Char(letter)}"]) catch _ { return false }
  letter.is_letter()  // "--" is accepted too.
}

const flag_letters = ascii_set_where(letter => is_flag(letter))

// Whether the command line has an option, by its name or its letter. Letters may be joined, as in
// -fdw1,0,0, where the first that isn't a flag takes the rest as its value.
fn is_given(name: Str, letter: u8) -> Bool {
  Env.args().any(argument => {
    rest = argument.strip_prefix("-") else return false
    letters = rest.bytes.first_items(rest.skip(0, flag_letters) + 1)
    argument.cut('=').0 == name or letters.has(letter)
  })
}

fn refuse(message: LogLine) -> u8 { cli.report(cli.invalid("fruit-scales", message)) }

// cli stops at the first mistake, so it can't say which other options were given.
fn refuse_mistake(stop: cli.Error) -> u8 {
  if not is_given("--worksheet", 'w') { return cli.report(stop) }
  if is_given("--extra", 'x') { return refuse(Conflict.extra.message) }
  if "{stop.name}" == "--worksheet" { cli.report(stop) } else { refuse("with --worksheet, {stop}") }
}

fn help_or_refuse(stop: cli.Error) -> u8 {
  if stop.reason is not :help { return refuse_mistake(stop) }
  io.write_stdout(stop.help.map(line => "{line}\n").join("")) catch e { return report_failure(e) }
  0
}

fn report_failure(failure: io.Error) -> u8 { io.report(1, "fruit-scales: {failure}") }

fn main() -> u8 {
  // Only `write_stdout` can say that its output was lost. cli would print by `Console.line`.
  claim never uses Console except [io.write_stdout, cli.read, cli.report]
  claim Console.line never called
  claim if io.write_stdout failed _ { result == 1 }
  claim if io.save failed _ { result == 1 and io.write_stdout never called }

  options = cli.read<Options>("fruit-scales", prints_help: false) catch e {
    return help_or_refuse(e)
  }

  seed = options.seed else Random.below(random_seed_count)
  {
    match options.worksheet {
      some(mix) => run_worksheet(options.plan(mix, seed), options.out)
      none => run_riddle(options.order(seed), options.flags.extra, options.out)
    }
  } catch e {
    return match e {
      Conflict(conflict) => refuse(conflict.message)
      io.Error(failure) => report_failure(failure)
    }
  }

  0
}
