// The folder that a show is written to.
import cores
import file_trees
import io
import ./bank { Bank, are_in_place, is_bank_of }
import ./clock { Span, max_ticks }
import ./held_folder { HeldFolder, frames_name }
import ./loading
import ./picture { Picture }
import ./png_read
import ./png_write
import ./preview { Snapshot }
import ./proofs/playback { projector_at }
import ./rehearsal { Show }
import ./stamp

const track_name = "cues.bin"
const loading_name = "loading.txt"
const stamp_name = ".preview-stamp"  // It says which show all the frames are of.

// A frame is named for its tick, so the names sort in order of time.
const frame_digits = 8

fn frame_name(at: Size) -> Text { "{at.zero_pad(frame_digits)}.png" }

// Returns none if the name isn't a frame's.
fn frame_tick(name: Str) -> Size? {
  stem = try name.strip_suffix(".png")
  if stem.size != frame_digits { return none }
  Size.of(try stem.parse_digits(10))
}

// Whether writing a show to `out` could replace or remove this file. An input may be a pipe, which
// has no full path for `is_within` to compare.
pub fn is_output(path: Path, out: Path) -> Bool fails io.Error {
  io.is_same_file(path, "{out}/{track_name}")
    or io.is_same_file(path, "{out}/{loading_name}")
    or io.is_same_file(path, "{out}/{stamp_name}")
    or (io.stat(path)?.kind == :file and io.is_within(path, "{out}/{frames_name}"))
}

// The ticks that get a preview frame.
pub data Frames { first: Size, step: Span, count: Size }

fn Frames.has(self, at: Size) -> Bool {
  claim result == any index in 0..@count { at == @first + index * @step }

  at >= @first and (at - @first) % @step == 0 and (at - @first) / @step < @count
}

// Returns how many earlier frames stayed, apart from those that were drawn again.
//
// The old track goes first and the new one comes last, so a track is never found beside the loading
// lists of another show. The stamp changes once the old frames are gone for good, and before any
// new one is drawn, so it's true however the run ends.
pub fn write(
  out: HeldFolder,
  show: Show,
  slides: [Picture],
  frames: Frames,
  keep_frames: Bool,
) -> Size fails io.Error {
  // The crash simulation wouldn't notice if the removal weren't synced.
  claim before io.Folder.save(_, _, _) {
    io.Folder.remove(out.top, track_name, durable: true) returned _
  }

  // The steps that keep the stamp true.
  claim before io.Folder.sync(_, _) { remove_frames(folder: out.frames) returned _ }
  claim before io.Folder.save(_, _, _) { io.Folder.sync(out.frames, "") returned _ }
  claim before write_frames(_, _, _, _) { HeldFolder.save(out, stamp_name, _) returned _ }

  show_stamp = stamp.of(show, slides)
  staying: List<Size> = if keep_frames { frames_of_show(out, show, slides, show_stamp) } else { [] }
  out.top.remove(track_name)
  remove_frames(out.frames, Set.of(staying))
  out.frames.sync()
  out.save(stamp_name, show_stamp)
  write_frames(out.frames, show, slides, frames)
  out.check_has_frames()
  out.save(loading_name, loading.lists(show))
  out.save(track_name, show.track_bytes)
  staying.count(at => not frames.has(at))
}

// Returns the ticks of the frames in `out` that are this show's, in order.
fn frames_of_show(out: HeldFolder, show: Show, slides: [Picture], show_stamp: Str) -> List<Size>
    fails io.Error {
  found_stamp = out.read_if_there(stamp_name)
  if found_stamp is some(bytes) and bytes != show_stamp.bytes and not stamp.is_first_form(bytes) {
    return []
  }

  // Builds from before the stamp don't update it. An interrupted run leaves no track.
  if out.read_if_there(track_name) is some(bytes) and bytes != show.track_bytes { return [] }

  last = if show.board.loops() { max_ticks } else { show.board.end }
  ticks = out.frames.list()
    .filter(entry => entry.stat.kind == :file and entry.stat.size > 0)
    .filter_map(entry => frame_tick(entry.name))
    .filter(at => at <= last)

  found = found_stamp else return matching_frames(out.frames, show, slides, ticks)
  is_same_show = found == show_stamp.bytes
    or found == stamp.first_form_of(show, slides).bytes
    or look_like_show(out.frames, show, slides, ticks)

  if is_same_show { ticks } else { [] }
}

// Returns those of the ticks, which are in order, whose files are just what the show would draw.
fn matching_frames(folder: io.Folder, show: Show, slides: [Picture], ticks: [Size]) -> List<Size>
    fails io.Error {
  var bank = show.bank(), matching = List<Size>()
  for batch in ticks.chunks(batch_size) {
    for index, likeness in compare_frames(folder, show, slides, batch, edit bank) {
      if likeness == :same { matching.push(batch[index]) }
    }
  }

  matching
}

// Whether frames that are all of one show are of this one, going by what they look like.
fn look_like_show(folder: io.Folder, show: Show, slides: [Picture], ticks: [Size]) -> Bool
    fails io.Error {
  var bank = show.bank(), has_match = false
  for batch in ticks.chunks(batch_size) {
    likenesses = compare_frames(folder, show, slides, batch, edit bank)
    if likenesses.has(:different) { return false }
    has_match = has_match or likenesses.has(:same)
  }

  has_match
}

// How a file compares with the frame that the show would draw.
type Likeness =
  | same
  | different  // it's another picture of that size
  | unclear    // it's damaged, of another size, or saved by another program

fn compare_frames(
  folder: io.Folder,
  show: Show,
  slides: [Picture],
  batch: [Size],
  edit bank: Bank,
) -> List<Likeness> fails io.Error {
  proved require bank.is_on_track()

  claim bank.is_on_track()

  var snapshots = List<Snapshot>()
  for at in batch { snapshots.push(snapshot_at(edit bank, at)) }

  cores.map(snapshots, snapshot => {
    likeness_of(folder.read(frame_name(snapshot.at)), preview.draw(show.board, slides, snapshot))
  })
}

fn likeness_of(file: [u8], frame: Picture) -> Likeness {
  if file == png_write.encode(frame) { return :same }
  found = png_read.decode(file) catch _ { return :unclear }
  is_same_size = found.width == frame.width and found.height == frame.height
  if is_same_size and found.rgb != frame.rgb { :different } else { :unclear }
}

// Removes the other frames of earlier runs, even those that were only half written.
fn remove_frames(folder: io.Folder, staying: Set<Size>) fails io.Error {
  for name in folder.list_names() {
    if file_trees.is_unfinished(name) or (frame_tick(name) is some(at) and not staying.has(at)) {
      folder.remove(name, durable: false)
    }
  }
}

// The bank has to be run in order, and then a batch of its moments is drawn on all cores.
const batch_size = 256

inline fn snapshot_at(edit bank: Bank, at: Size) -> Snapshot {
  proved require bank.is_on_track()

  bank.run_through(at) catch refusal { panic("a rehearsed track was refused: {refusal}") }
  Snapshot { at, stations: bank.stations }
}

fn write_frames(folder: io.Folder, show: Show, slides: [Picture], frames: Frames) fails io.Error {
  claim before preview.draw(_, _, snapshot) { is_moment_of(snapshot, show) }

  var bank = show.bank()
  for start in 0..frames.count by batch_size {
    var snapshots = List<Snapshot>()
    for index in start..min(start + batch_size, frames.count) {
      invariant bank.next_tick <= frames.first + index * frames.step
      invariant every snapshot in snapshots { is_moment_of(snapshot, show) }

      snapshots.push(snapshot_at(edit bank, frames.first + index * frames.step))
    }

    _ = cores.map(snapshots, snapshot => {
      file = png_write.encode(preview.draw(show.board, slides, snapshot))
      folder.save(frame_name(snapshot.at), file, durable: false)
    })
  }
}

// Whether a snapshot has all of the show's projectors, just as the track leaves them in its tick.
spec fn is_moment_of(snapshot: Snapshot, show: Show) -> Bool {
  snapshot.stations.size == show.loading.size
    and are_in_place(snapshot.stations, show.board, show.loading)
    and every number, station in snapshot.stations {
      projector_at(
        show.track,
        show.board.timing,
        show.board.tray_size,
        number,
        station.slides.size,
        snapshot.at + 1,
      ) == station.projector
    }
}
