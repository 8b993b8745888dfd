// Runs that overlap, or are paused while their folders are moved and written by another.
import io
import sim
import server/scenarios { check_concurrent, main_host, read_file_bytes, run_command, start_command }
import ./machine {
  add_frames, files_in, files_in_out, frames_in_out, fresh_frames, paint, screen_at, with_tool,
  written_show,
}

test "two runs into one folder act as if one came after the other" with scenarios {
  with_tool(() => check_concurrent("show.txt art out --every 4", "other.txt art out --every 1"))
}

test "two runs that keep frames act as if one came after the other" with scenarios {
  second = each("show.txt art out --every 5", "other.txt art out --to 0")
  with_tool(() => {
    expect run_command("show.txt art out --from 1 --to 1").exit_code == 0
    check_concurrent("show.txt art out --every 4 --keep-frames", "{second} --keep-frames")
  })
}

fn move(from: Path, to: Path) { main_host().run_function(() => io.rename(from, to)) }

// A run is paused by counting its file operations. These counts bring `slow_run` to two points at
// which it holds OUT, and has frames still to draw. Each test checks that the run got there, since
// a change to the program can shift them.
const slow_run = "show.txt art out --every 0.25"
const while_clearing = 70  // over an earlier show, whose track it has removed
const while_drawing = 100  // in a new folder, once it has begun on the frames

fn is_clearing() -> Bool {
  read_file_bytes("out/cues.bin") is none and screen_at(25) is none
}

fn is_drawing() -> Bool { not frames_in_out().is_empty() and screen_at(500) is none }

test "a run that's paused while OUT is replaced leaves no frame in the new one" with scenarios {
  with_tool(() => {
    retouched = fresh_frames(true)
    paint(false)
    (_, was_paused) = sim.pause_at_file_operation(
      while_clearing,
      1m,
      () => run_command(slow_run),
      _ => {
        expect is_clearing()
        move("out", "old")
        expect fresh_frames(true) == retouched
      },
    )

    expect was_paused is not none
    expect add_frames("--no-frames") == "0 frames, and 6 kept"
    expect frames_in_out() == retouched
  })
}

const most_file_operations = 150

test "wherever a run is paused and OUT is moved, each folder has only one show" with scenarios {
  set_time_limit(120s)
  operation = each(1..=most_file_operations)
  with_tool(() => {
    expect run_command("other.txt art out --every 1").exit_code == 0
    other = files_in_out()
    expect run_command("show.txt art out --every 4").exit_code == 0
    own = files_in_out()

    (run, was_paused) = sim.pause_at_file_operation(
      operation,
      1m,
      () => run_command("show.txt art out --keep-frames --every 4"),
      _ => {
        move("out", "old")
        expect run_command("other.txt art out --every 1").exit_code == 0
      },
    )

    if was_paused is none { return }
    expect operation < most_file_operations  // So none was left out.

    // A run that hadn't come to OUT yet begins in the new folder, and replaces its show.
    expect run.exit_code == 0 and files_in("old") == own
    expect files_in_out() == other or files_in_out() == own
  })
}

test "a paused run whose frames are swapped for another show's exits with 3" with scenarios {
  with_tool(() => {
    expect run_command("other.txt art other --every 1").exit_code == 0
    others = files_in("other/frames")
    (run, _) = sim.pause_at_file_operation(
      while_drawing,
      1m,
      () => run_command(slow_run),
      _ => {
        expect is_drawing()
        move("out/frames", "aside")
        move("other/frames", "out/frames")
      },
    )

    expect run.exit_code == 3 and written_show() == (none, none)
    expect files_in("out/frames") == others
  })
}

test "a run into a folder that has a paused run's frames waits for it" with scenarios {
  with_tool(() => {
    expect run_command("other.txt art new --every 1").exit_code == 0
    fresh = files_in("new")
    (_, some(second)) = sim.pause_at_file_operation(
      while_drawing,
      1m,
      () => run_command(slow_run),
      _ => {
        expect is_drawing()
        move("new/frames", "aside")
        move("out/frames", "new/frames")
        process = start_command("other.txt art new --every 1")
        expect process.wait_for_exit(5s) is none
        process
      },
    ) else panic("the run wasn't paused")

    expect second.wait_for_exit(1m) == 0
    expect files_in("new") == fresh
  })
}
