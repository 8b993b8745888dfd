// The folder that a show is written to.
import cores
import file_changes
import io
import ./bank { Bank, are_in_place, is_bank_of }
import ./clock { Span, max_ticks }
import ./loading
import ./picture { Picture }
import ./playback { projector_at }
import ./png_read
import ./png_write
import ./preview { Snapshot }
import ./rehearsal { Show }
import ./stamp

fn track_file(out: Path) -> Path { "{out}/cues.bin" }

fn loading_file(out: Path) -> Path { "{out}/loading.txt" }

// It says which show all the frames are of.
fn stamp_file(out: Path) -> Path { "{out}/.preview-stamp" }

fn frames_folder(out: Path) -> Path { "{out}/frames" }

// A frame is named for its tick, so the names sort in order of time.
const frame_digits = 8

fn frame_name(at: Size) -> Text { "{at.zero_pad(frame_digits)}.png" }

// Returns none if the name isn't a frame's.
fn frame_tick(name: Str) -> Size? {
  stem = try name.strip_suffix(".png")
  if stem.size != frame_digits { return none }
  Size.of(try stem.parse_digits(10))
}

// Whether writing a show to `out` could replace or remove this file. An input may be a pipe, which
// has no full path for `is_within` to compare.
pub fn is_output(path: Path, out: Path) -> Bool fails io.Error {
  io.is_same_file(path, track_file(out))
    or io.is_same_file(path, loading_file(out))
    or io.is_same_file(path, stamp_file(out))
    or (io.stat(path)?.kind == :file and io.is_within(path, frames_folder(out)))
}

// The ticks that get a preview frame.
pub data Frames { first: Size, step: Span, count: Size }

fn Frames.has(self, at: Size) -> Bool {
  claim result == any index in 0..@count { at == @first + index * @step }

  at >= @first and (at - @first) % @step == 0 and (at - @first) / @step < @count
}

// Returns how many earlier frames stayed, apart from those that were drawn again.
//
// The old track goes first and the new one comes last, so a track is never found beside the loading
// lists of another show. The stamp changes once the old frames are gone for good, and before any
// new one is drawn, so it's true however the run ends.
pub fn write(out: Path, show: Show, slides: [Picture], frames: Frames, keep_frames: Bool) -> Size
    fails io.Error {
  // The crash simulation wouldn't notice if the removal weren't synced.
  claim before io.save(_, _, _) { io.remove(track_file(out), durable: true) returned _ }

  // The steps that keep the stamp true.
  claim before io.sync(_) { remove_frames(folder: frames_folder(out)) returned _ }
  claim before io.save(_, _, _) { io.sync(frames_folder(out)) returned _ }
  claim before write_frames(_, _, _, _) { io.save(stamp_file(out), _, durable: true) returned _ }

  io.make_folders(frames_folder(out))
  _lock = io.Folder.open_to_edit(out).lock()
  show_stamp = stamp.of(show, slides)
  staying: List<Size> = if keep_frames { frames_of_show(out, show, slides, show_stamp) } else { [] }
  io.remove(track_file(out))
  remove_frames(frames_folder(out), Set.of(staying))
  io.sync(frames_folder(out))
  io.save(stamp_file(out), show_stamp)
  write_frames(frames_folder(out), show, slides, frames)
  io.save(loading_file(out), loading.lists(show))
  io.save(track_file(out), show.track_bytes)
  staying.count(at => not frames.has(at))
}

// Returns the ticks of the frames in `out` that are this show's, in order.
fn frames_of_show(out: Path, show: Show, slides: [Picture], show_stamp: Str) -> List<Size>
    fails io.Error {
  found_stamp = read_if_there(stamp_file(out))
  if found_stamp is some(bytes) and bytes != show_stamp.bytes and not stamp.is_first_form(bytes) {
    return []
  }

  // Builds from before the stamp don't update it. An interrupted run leaves no track.
  if read_if_there(track_file(out)) is some(bytes) and bytes != show.track_bytes { return [] }

  folder = frames_folder(out)
  last = if show.board.loops() { max_ticks } else { show.board.end }
  ticks = io.list(folder)
    .filter(entry => entry.stat.kind == :file and entry.stat.size > 0)
    .filter_map(entry => frame_tick(entry.name))
    .filter(at => at <= last)

  found = found_stamp else return matching_frames(folder, show, slides, ticks)
  is_same_show = found == show_stamp.bytes
    or found == stamp.first_form_of(show, slides).bytes
    or look_like_show(folder, show, slides, ticks)

  if is_same_show { ticks } else { [] }
}

// Returns those of the ticks, which are in order, whose files are just what the show would draw.
fn matching_frames(folder: Path, show: Show, slides: [Picture], ticks: [Size]) -> List<Size>
    fails io.Error {
  var bank = show.bank(), matching = List<Size>()
  for batch in ticks.chunks(batch_size) {
    for index, likeness in compare_frames(folder, show, slides, batch, edit bank) {
      if likeness == :same { matching.push(batch[index]) }
    }
  }

  matching
}

// Whether frames that are all of one show are of this one, going by what they look like.
fn look_like_show(folder: Path, show: Show, slides: [Picture], ticks: [Size]) -> Bool
    fails io.Error {
  var bank = show.bank(), has_match = false
  for batch in ticks.chunks(batch_size) {
    likenesses = compare_frames(folder, show, slides, batch, edit bank)
    if likenesses.has(:different) { return false }
    has_match = has_match or likenesses.has(:same)
  }

  has_match
}

// How a file compares with the frame that the show would draw.
type Likeness =
  | same
  | different  // it's another picture of that size
  | unclear    // it's damaged, of another size, or saved by another program

fn compare_frames(
  folder: Path,
  show: Show,
  slides: [Picture],
  batch: [Size],
  edit bank: Bank,
) -> List<Likeness> fails io.Error {
  proved require bank.is_on_track()

  claim bank.is_on_track()

  var snapshots = List<Snapshot>()
  for at in batch { snapshots.push(snapshot_at(edit bank, at)) }

  cores.map(snapshots, snapshot => {
    likeness_of(
      io.read("{folder}/{frame_name(snapshot.at)}"),
      preview.draw(show.board, slides, snapshot),
    )
  })
}

fn likeness_of(file: [u8], frame: Picture) -> Likeness {
  if file == png_write.encode(frame) { return :same }
  found = png_read.decode(file) catch _ { return :unclear }
  is_same_size = found.width == frame.width and found.height == frame.height
  if is_same_size and found.rgb != frame.rgb { :different } else { :unclear }
}

fn read_if_there(path: Path) -> List<u8>? fails io.Error {
  io.read(path) catch io.Error { reason: :missing, .. } { return none }
}

// Removes the other frames of earlier runs, even those that were only half written.
fn remove_frames(folder: Path, staying: Set<Size>) fails io.Error {
  _ = file_changes.remove_temps(folder)
  for name in io.list_names(folder) {
    if frame_tick(name) is some(at) and not staying.has(at) {
      io.remove("{folder}/{name}", durable: false)
    }
  }
}

// The bank has to be run in order, and then a batch of its moments is drawn on all cores.
const batch_size = 256

inline fn snapshot_at(edit bank: Bank, at: Size) -> Snapshot {
  proved require bank.is_on_track()

  bank.run_through(at) catch refusal { panic("a rehearsed track was refused: {refusal}") }
  Snapshot { at, stations: bank.stations }
}

fn write_frames(folder: Path, show: Show, slides: [Picture], frames: Frames) fails io.Error {
  claim before preview.draw(_, _, snapshot) { is_moment_of(snapshot, show) }

  var bank = show.bank()
  for start in 0..frames.count by batch_size {
    var snapshots = List<Snapshot>()
    for index in start..min(start + batch_size, frames.count) {
      invariant bank.next_tick <= frames.first + index * frames.step
      invariant every snapshot in snapshots { is_moment_of(snapshot, show) }

      snapshots.push(snapshot_at(edit bank, frames.first + index * frames.step))
    }

    _ = cores.map(snapshots, snapshot => {
      file = png_write.encode(preview.draw(show.board, slides, snapshot))
      io.save("{folder}/{frame_name(snapshot.at)}", file, durable: false)
    })
  }
}

// Whether a snapshot has all of the show's projectors, just as the track leaves them in its tick.
spec fn is_moment_of(snapshot: Snapshot, show: Show) -> Bool {
  snapshot.stations.size == show.loading.size
    and are_in_place(snapshot.stations, show.board, show.loading)
    and every number, station in snapshot.stations {
      projector_at(
        show.track,
        show.board.timing,
        show.board.tray_size,
        number,
        station.slides.size,
        snapshot.at + 1,
      ) == station.projector
    }
}
