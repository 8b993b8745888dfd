// The command line, and the reading of its inputs.
import cli
import cores
import io
import system
import ./clock { Span, Time }
import ./frame_files { Frames }
import ./held_folder
import ./mount
import ./out_folder
import ./out_names
import ./picture { Picture }
import ./png_read
import ./rehearsal { Show }
import ./scheduler { Schedule, schedule }
import ./storyboard { Storyboard }
import ./storyboard_read

// Schedules a slide show for a bank of projectors, and previews it.
data Options {
  storyboard: cli.File,  // the equipment and the timed cues
  pictures: cli.File,    // the folder of PNG files that the storyboard names
  out: cli.File,         // the folder for the loading lists, the cue track and the frames
  step: Text = "0.1",    // the time from one preview frame to the next
  from: Text = "0:00",   // the time of the first frame
  to: Text?,             // leave out the frames after this time
  no_frames: Bool,       // leave out all the frames
  keep_frames: Bool,     // keep this show's other frames from earlier runs
}

Options is cli.Cli {
  storyboard as "STORYBOARD",
  pictures as "PICTURES",
  out as "OUT",
  step as "--every TIME",
  from as "--from TIME",
  to as "--to TIME"
}

// Why a run stopped, with the message for the user.
type Stop = does_not_fit(Text) | bad_input(Text) | write_failed(Text)

fn read_time(option: Str, text: Str) -> Time fails Stop {
  clock.parse(text)
    else fail :bad_input("{option} takes a time such as 1:30.25, in whole hundredths of a second")
}

fn Options.frames(self, board: Storyboard) -> Frames fails Stop {
  step = Span.of(read_time("--every", @step)) else fail :bad_input("--every can't be 0")
  first = read_time("--from", @from)
  to = if @to is some(text) { read_time("--to", text) } else { board.end }
  last = if board.loops() { to } else { min(to, board.end) }
  if first > last {
    fail :bad_input("--from is after {clock.format(last)}, where the frames end")
  }

  Frames { first, step, count: if @no_frames { 0 } else { (last - first) / step + 1 } }
}

// Reads a file, and refuses one that this run could go on to write over.
fn read_input(path: Path, out: Path) -> List<u8> fails Stop {
  bytes = io.read(path) catch e { fail :bad_input("{e}") }
  is_output = out_names.is_output(path, out) catch e { fail :write_failed("{e}") }
  if is_output { fail :bad_input("{path} is where the output goes") }
  bytes
}

fn read_storyboard(path: Path, out: Path) -> Storyboard fails Stop {
  claim if succeeds { result.is_well_formed() }

  text = read_input(path, out).into_text() else fail :bad_input("the storyboard isn't UTF-8 text")
  storyboard_read.parse(text) catch mistake { fail :bad_input("{mistake}") }
}

fn read_slides(board: Storyboard, folder: Path, out: Path) -> List<Picture> fails Stop {
  cores.map(board.pictures, name => {
    path = folder.resolve_inside(name) catch _ {
      fail Stop.bad_input("{name} isn't inside the folder of pictures")
    }

    picture = png_read.decode(read_input(path, out)) catch png_read.Unreadable(reason) {
      fail Stop.bad_input("{name}: {reason.message}")
    }

    mount.to_slide(picture, board.slide_width, board.slide_height)
  })
}

// `kept` is none unless the run was asked to keep frames.
fn summary(show: Show, frames: Frames, kept: Size?, soonest_loop: Size?) -> Text {
  cues = show.board.cues.size.with_noun("cue", "cues")
  slides = show.loading.sum(tray => tray.size).with_noun("slide", "slides")
  trays = show.loading.count(tray => not tray.is_empty()).with_noun("tray", "trays")
  rate = F64(show.track_bytes.size * clock.ticks_per_second) / F64(show.board.end)
  var text = "{cues} in {clock.format(show.board.end)}, with {slides} in {trays}\n"
    + "cue track: {show.track_bytes.size} bytes, {rate.to_fixed(1)} a second\n"
    + "preview: {frames.count.with_noun("frame", "frames")}"

  text.add(if kept is some(count) { ", and {count.with_commas()} kept\n" } else { "\n" })
  if soonest_loop is some(soonest) {
    text.add(
      "loop: every {clock.format(show.board.end)}, and no sooner than {clock.format(soonest)}\n"
    )
  }

  text
}

// Nothing is written until the show has been rehearsed and every picture has been read.
fn run(options: Options) fails Stop {
  out = options.out.path()
  board = read_storyboard(options.storyboard.path(), out)
  frames = options.frames(board)
  Schedule { show, soonest_loop } = schedule(board) catch misfit {
    fail :does_not_fit(misfit.report)
  }

  slides = read_slides(show.board, options.pictures.path(), out)
  count = out_folder.write(
    held_folder.hold(out),
    show,
    slides,
    frames,
    options.keep_frames,
  ) catch e {
    fail :write_failed("{e}")
  }

  kept: Size? = if options.keep_frames { count } else { none }
  io.write_stdout(summary(show, frames, kept, soonest_loop)) catch e {
    fail :write_failed("the show is written, but its summary isn't: {e}")
  }
}

fn report(exit_code: u8, message: Str) -> u8 {
  io.report(exit_code, "slideshow: {system.unquoted_line(message)}")
}

fn main() -> u8 {
  options = cli.read<Options>("slideshow") catch e { return cli.report(e) }
  run(options) catch stop {
    return match stop {
      :does_not_fit(message) => report(1, message)
      :bad_input(message) => report(2, message)
      :write_failed(message) => report(3, message)
    }
  }

  0
}
