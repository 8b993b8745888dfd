// The command line, and all of the reading and writing.
import cli
import io
import system
import ./clock
import ./loading
import ./planner
import ./rehearsal { Show }
import ./storyboard { Storyboard }
import ./track

// Schedules a slide show for a bank of projectors.
data Options {
  storyboard: cli.File,  // the equipment and the timed cues
  out: cli.File,         // the folder for the loading lists and the cue track
}

Options is cli.Cli { storyboard as "STORYBOARD", out as "OUT" }

// Why a run stopped, with the message for the user.
type Stop = does_not_fit(Text) | bad_input(Text) | write_failed(Text)

fn track_file(out: Path) -> Path { "{out}/cues.bin" }

fn loading_file(out: Path) -> Path { "{out}/loading.txt" }

// Reads a file, unless this run would go on to write over it.
fn read_input(path: Path, out: Path) -> List<u8> fails Stop {
  {
    if io.is_same_file(path, track_file(out)) or io.is_same_file(path, loading_file(out)) {
      fail Stop.bad_input("the output would replace {path}")
    }

    io.read(path)
  } catch io.Error(e) {
    fail :bad_input("{e}")
  }
}

fn read_storyboard(path: Path, out: Path) -> Storyboard fails Stop {
  text = read_input(path, out).into_text() else fail :bad_input("the storyboard isn't UTF-8 text")
  storyboard.parse(text) catch mistake { fail :bad_input("{mistake}") }
}

fn schedule(board: Storyboard) -> Show fails Stop {
  plan = planner.plan(board) catch trouble { fail :does_not_fit(trouble.describe(board)) }
  rehearsal.rehearse(board, plan.loading(), track.encode(plan.track)) catch flaw {
    panic("the planner's own track failed its rehearsal: {flaw}")
  }
}

// The old track goes first and the new one comes last, so a track is never found beside the loading
// lists of another show.
fn write_show(show: Show, out: Path) fails io.Error {
  io.make_folders(out)
  _lock = io.lock("{out}/")
  io.remove(track_file(out))
  io.save(loading_file(out), loading.lists(show))
  io.save(track_file(out), show.track_bytes)
}

fn summary(show: Show) -> Text {
  cues = show.board.cues.size.with_noun("cue", "cues")
  slides = show.loading.sum(tray => tray.size).with_noun("slide", "slides")
  trays = show.loading.count(tray => not tray.is_empty()).with_noun("tray", "trays")
  rate = F64(show.track_bytes.size * clock.ticks_per_second) / F64(show.board.end)
  "{cues} in {clock.format(show.board.end)}, with {slides} in {trays}\n"
    + "cue track: {show.track_bytes.size} bytes, {rate.to_fixed(1)} a second"
}

fn run(options: Options) fails Stop {
  out = options.out.path()
  show = schedule(read_storyboard(options.storyboard.path(), out))
  write_show(show, out) catch e { fail :write_failed("{e}") }
  Console.print(summary(show))
}

fn report(exit_code: u8, message: Str) -> u8 {
  io.report(exit_code, "slideshow: {system.unquoted_line(message)}")
}

fn main() -> u8 {
  options = cli.read<Options>("slideshow") catch e { return cli.report(e) }
  run(options) catch stop {
    return match stop {
      :does_not_fit(message) => report(1, message)
      :bad_input(message) => report(2, message)
      :write_failed(message) => report(3, message)
    }
  }

  0
}
