import cli
import io
import ./maker { Order }
import ./riddles { Grade }
import ./words

// Makes a riddle about fruit on balanced scales, and a key that solves it step by step.
data Options {
  grade: Grade = :easy,  // easy takes 2 or 3 steps, medium 4 or 5, and hard 6 or 7
  seed: Int?,            // which riddle to make, if not a random one
}

Options is cli.Cli { grade as "-g --grade", seed as "-s --seed N" }

// A seed that's chosen for the teacher is short enough to copy from a printed page.
const random_seed_count = 1_000_000

fn main() -> u8 {
  options = cli.read<Options>("fruit-scales") catch e { return cli.report(e) }
  order = Order { seed: options.seed else Random.below(random_seed_count), grade: options.grade }
  riddle = maker.make(order)
  io.write_stdout("Riddle {order.seed}\n{words.transcript(riddle)}") catch e {
    return io.report(1, "fruit-scales: {e}")
  }

  0
}
