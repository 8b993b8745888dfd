// The command line, and all of the reading and writing.
import cli
import io
import system
import ./clock
import ./storyboard

// Schedules a slide show for a bank of projectors.
data Options {
  storyboard: cli.File,  // the equipment and the timed cues
}

Options is cli.Cli { storyboard as "STORYBOARD" }

// Why a run stopped, with the message for the user.
type Stop = bad_input(Text)

fn run(options: Options) {
  text = io.read_text(options.storyboard.path()) catch e { fail Stop.bad_input("{e}") }
  board = storyboard.parse(text) catch mistake { fail Stop.bad_input("{mistake}") }
  Console.print("{board.cues.size.with_noun("cue", "cues")} in {clock.format(board.end)}")
}

fn report(exit_code: u8, message: Str) -> u8 {
  io.report(exit_code, "slideshow: {system.unquoted_line(message)}")
}

fn main() -> u8 {
  options = cli.read<Options>("slideshow") catch e { return cli.report(e) }
  run(options) catch stop {
    return match stop {
      :bad_input(message) => report(2, message)
    }
  }

  0
}
