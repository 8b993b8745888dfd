// The folder that a show is written to.
import cores
import file_changes
import io
import ./bank { are_in_place, is_bank_of }
import ./clock { Span }
import ./loading
import ./picture { Picture }
import ./playback { projector_at }
import ./png_write
import ./preview { Snapshot }
import ./rehearsal { Show }
import ./stamp

fn track_file(out: Path) -> Path { "{out}/cues.bin" }

fn loading_file(out: Path) -> Path { "{out}/loading.txt" }

// It says which show all the frames are of.
fn stamp_file(out: Path) -> Path { "{out}/.preview-stamp" }

fn frames_folder(out: Path) -> Path { "{out}/frames" }

// A frame is named for its tick, so the names sort in order of time.
const frame_digits = 8

fn frame_name(at: Size) -> Text { "{at.zero_pad(frame_digits)}.png" }

fn is_frame_name(name: Str) -> Bool {
  name.strip_suffix(".png") is some(stem)
    and stem.size == frame_digits
    and stem.bytes.all(byte => byte.is_digit())
}

// Whether writing a show to `out` could replace or remove this file. An input may be a pipe, which
// has no full path for `is_within` to compare.
pub fn is_output(path: Path, out: Path) -> Bool fails io.Error {
  io.is_same_file(path, track_file(out))
    or io.is_same_file(path, loading_file(out))
    or io.is_same_file(path, stamp_file(out))
    or (io.stat(path)?.kind == :file and io.is_within(path, frames_folder(out)))
}

// The ticks that get a preview frame.
pub data Frames { first: Size, step: Span, count: Size }

// The old track goes first and the new one comes last, so a track is never found beside the loading
// lists of another show. The stamp changes once the old frames are gone for good, and before any
// new one is drawn, so it's true however the run ends.
pub fn write(out: Path, show: Show, slides: [Picture], frames: Frames) fails io.Error {
  // The crash simulation wouldn't notice if the removal weren't synced.
  claim before io.save(_, _, _) { io.remove(track_file(out), durable: true) returned _ }

  io.make_folders(frames_folder(out))
  _lock = io.lock("{out}/")
  io.remove(track_file(out))
  remove_frames(frames_folder(out))
  io.sync(frames_folder(out))
  io.save(stamp_file(out), stamp.of(show, slides))
  write_frames(frames_folder(out), show, slides, frames)
  io.save(loading_file(out), loading.lists(show))
  io.save(track_file(out), show.track_bytes)
}

// Removes the frames of earlier runs, even those that were only half written.
fn remove_frames(folder: Path) fails io.Error {
  _ = file_changes.remove_temps(folder)
  for name in io.list_names(folder) {
    if is_frame_name(name) { io.remove("{folder}/{name}", durable: false) }
  }
}

// The bank has to be run in order, and then a batch of its moments is drawn on all cores.
fn write_frames(folder: Path, show: Show, slides: [Picture], frames: Frames) fails io.Error {
  claim before preview.draw(_, _, snapshot) { is_moment_of(snapshot, show) }

  batch_size = 256
  var bank = show.bank()
  for start in 0..frames.count by batch_size {
    var snapshots = List<Snapshot>()
    for index in start..min(start + batch_size, frames.count) {
      invariant bank.next_tick <= frames.first + index * frames.step
      invariant every snapshot in snapshots { is_moment_of(snapshot, show) }

      at = frames.first + index * frames.step
      bank.run_through(at) catch refusal { panic("a rehearsed track was refused: {refusal}") }
      snapshots.push(Snapshot { at, stations: bank.stations })
    }

    _ = cores.map(snapshots, snapshot => {
      file = png_write.encode(preview.draw(show.board, slides, snapshot))
      io.save("{folder}/{frame_name(snapshot.at)}", file, durable: false)
    })
  }
}

// Whether a snapshot has all of the show's projectors, just as the track leaves them in its tick.
spec fn is_moment_of(snapshot: Snapshot, show: Show) -> Bool {
  snapshot.stations.size == show.loading.size
    and are_in_place(snapshot.stations, show.board, show.loading)
    and every number, station in snapshot.stations {
      projector_at(
        show.track,
        show.board.timing,
        show.board.tray_size,
        number,
        station.slides.size,
        snapshot.at + 1,
      ) == station.projector
    }
}
