// --keep-frames in folders that earlier builds wrote, with the first form of stamp or with none.
import server/scenarios { main_host, read_file, run_command, write_file }
import ./machine {
  add_frames, files_in_out, flat_png, frames_in_out, looping_show, reword_show, screen_at,
  two_stacks, with_tool,
}

// Leaves OUT as the builds with the first form of stamp did, which one of them wrote for this show.
fn write_old_folder() {
  write_file("show.txt", two_stacks)
  expect run_command("show.txt art out --every 1").exit_code == 0
  write_file("out/.preview-stamp", "4e9e64fa5e87decf\n")
}

test "a folder with the first form of stamp keeps its frames through the same edits"
    with scenarios {
  with_tool(() => {
    write_old_folder()
    before = frames_in_out()
    reword_show()
    expect add_frames("--to 0") == "1 frame, and 5 kept"
    expect frames_in_out() == before
  })
}

test "the first form of stamp is enough for a storyboard that hasn't been edited" with scenarios {
  with_tool(() => {
    write_old_folder()
    for tick in 0..=5 { write_file("out/frames/00000{tick}00.png", "marked") }
    expect add_frames("--no-frames") == "0 frames, and 6 kept"
  })
}

test "with the first form of stamp, a file that's no frame doesn't cost the rest" with scenarios {
  with_tool(() => {
    write_old_folder()
    write_file("out/frames/00000100.png", "marked")
    write_file("out/frames/00000123.png", flat_png([1, 2, 3]))
    reword_show()
    expect add_frames("--no-frames") == "0 frames, and 7 kept"
  })
}

test "with the first form of stamp, a changed show starts afresh" with scenarios {
  (path, bytes) = each(
    ("art/c.png", flat_png([0, 0, 254])),  // It's only in the last two frames.
    ("show.txt", copy two_stacks.replace("2x2", "2x3").bytes),
  )

  with_tool(() => {
    write_old_folder()
    write_file(path, bytes)
    expect add_frames("--no-frames") == "0 frames, and 0 kept"
    expect frames_in_out().is_empty()
  })
}

// Leaves OUT as a build from before the stamp would have.
fn remove_stamp() {
  expect main_host().edit_disk(disk => disk.files.swap_remove("out/.preview-stamp")) is not none
}

test "a folder with no stamp keeps its frames, and gets one" with scenarios {
  with_tool(() => {
    write_file("show.txt", looping_show("8"))
    expect run_command("show.txt art out --every 0.04 --to 10.4").exit_code == 0
    before = files_in_out()
    remove_stamp()
    expect add_frames("--to 0") == "1 frame, and 260 kept"
    expect files_in_out() == before
  })
}

test "a folder with no stamp loses the frames that are wrong" with scenarios {
  with_tool(() => {
    expect run_command("show.txt art out --every 1").exit_code == 0
    remove_stamp()
    write_file("art/c.png", flat_png([0, 0, 254]))
    expect add_frames("--no-frames") == "0 frames, and 4 kept"
    found = files_in_out()
    expect run_command("show.txt art out --every 1 --to 3").exit_code == 0
    expect files_in_out() == found
  })
}

test "frames beside another show's track aren't kept, whatever the stamp says" with scenarios {
  with_tool(() => {
    expect run_command("show.txt art out --no-frames").exit_code == 0
    stale = read_file("out/.preview-stamp") else panic("there's no stamp")
    expect run_command("other.txt art out --every 1").exit_code == 0
    if each(true, false) { write_file("out/.preview-stamp", stale) } else { remove_stamp() }

    expect add_frames("--no-frames") == "0 frames, and 0 kept"
    expect screen_at(0) is none
  })
}
