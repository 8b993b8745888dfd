// Runs that are cut short by a kill, a power cut or a failing disk.
import server/scenarios { run_command }
import ./machine {
  add_frames, files_in_out, frames_in_out, fresh_frames, paint, with_tool, written_show,
}

test "whatever fails, a track is only found beside its own loading lists" with scenarios {
  with_tool(() => {
    expect run_command("show.txt art out --every 4").exit_code == 0
    second = written_show()
    expect run_command("other.txt art out --every 4").exit_code == 0
    first = written_show()

    _ = simulate(() => run_command("show.txt art out --every 4"))
    found = written_show()
    expect found.0 is none or found == first or found == second
  })
}

test "whatever fails, the next run leaves just what it would in a new folder" with scenarios {
  with_tool(() => {
    expect run_command("other.txt art out --every 4").exit_code == 0
    fresh = files_in_out()
    expect fresh.map(file => file.0)
      == [".preview-stamp", "cues.bin", "frames/00000000.png", "loading.txt"]

    // NOTES.md doesn't promise that frames outlast a power cut.
    _ = simulate(except: [:power_loss], () => run_command("show.txt art out --every 4"))
    expect run_command("other.txt art out --every 4").exit_code == 0
    expect files_in_out() == fresh
  })
}

test "whatever fails, a run that keeps frames loses none" with scenarios {
  with_tool(() => {
    before = fresh_frames(false)

    // NOTES.md doesn't promise that frames outlast a power cut.
    _ = simulate(
      except: [:power_loss],
      () => run_command("show.txt art out --keep-frames --every 4"),
    )
    expect add_frames("--no-frames") == "0 frames, and 6 kept"
    expect frames_in_out() == before
  })
}

test "whatever fails as the show changes, no frame of the other show is kept" with scenarios {
  set_time_limit(120s)
  goes_back = each(true, false)
  with_tool(() => {
    retouched = fresh_frames(true)
    plain = fresh_frames(false)
    paint(true)
    _ = simulate(() => run_command("show.txt art out --keep-frames --every 4"))

    paint(not goes_back)
    counts = add_frames("--no-frames")
    found = frames_in_out()
    expect counts == "0 frames, and {found.size} kept"
    expect found.all(frame => not (if goes_back { retouched } else { plain }).has(frame))
  })
}
