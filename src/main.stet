// The command line, and all of the reading and writing.
import cli
import io
import system
import ./clock
import ./planner
import ./storyboard

// Schedules a slide show for a bank of projectors.
data Options {
  storyboard: cli.File,  // the equipment and the timed cues
}

Options is cli.Cli { storyboard as "STORYBOARD" }

// Why a run stopped, with the message for the user.
type Stop = does_not_fit(Text) | bad_input(Text)

fn run(options: Options) {
  text = io.read_text(options.storyboard.path()) catch e { fail Stop.bad_input("{e}") }
  board = storyboard.parse(text) catch mistake { fail Stop.bad_input("{mistake}") }
  plan = planner.plan(board) catch trouble { fail Stop.does_not_fit(trouble.describe(board)) }
  cues = board.cues.size.with_noun("cue", "cues")
  slides = plan.trays.sum(tray => tray.slides.size).with_noun("slide", "slides")
  Console.print("{cues} in {clock.format(board.end)}, with {slides}")
}

fn report(exit_code: u8, message: Str) -> u8 {
  io.report(exit_code, "slideshow: {system.unquoted_line(message)}")
}

fn main() -> u8 {
  options = cli.read<Options>("slideshow") catch e { return cli.report(e) }
  run(options) catch stop {
    return match stop {
      :does_not_fit(message) => report(1, message)
      :bad_input(message) => report(2, message)
    }
  }

  0
}
