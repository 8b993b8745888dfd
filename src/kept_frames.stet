// Decides which of OUT's earlier frames stay, for --keep-frames.
import cores
import io
import ./bank { Bank }
import ./clock { max_ticks }
import ./frame_files { batch_size, snapshot_at }
import ./held_folder { HeldFolder }
import ./out_names { frame_name, frame_tick, stamp_name, track_name }
import ./picture { Picture }
import ./png_read
import ./png_write
import ./preview { Snapshot }
import ./rehearsal { Show }
import ./stamp

// Returns the ticks of the frames in `out` that are this show's, in order.
pub fn frames_of_show(out: HeldFolder, show: Show, slides: [Picture], show_stamp: Str) -> List<Size>
    fails io.Error {
  found_stamp = out.read_if_there(stamp_name)
  if found_stamp is some(bytes) and bytes != show_stamp.bytes and not stamp.is_first_form(bytes) {
    return []
  }

  // Builds from before the stamp don't update it. An interrupted run leaves no track.
  if out.read_if_there(track_name) is some(bytes) and bytes != show.track_bytes { return [] }

  last = if show.board.loops() { max_ticks } else { show.board.end }
  ticks = out.frames.list()
    .filter(entry => entry.stat.kind == :file and entry.stat.size > 0)
    .filter_map(entry => frame_tick(entry.name))
    .filter(at => at <= last)

  found = found_stamp else return matching_frames(out.frames, show, slides, ticks)
  is_same_show = found == show_stamp.bytes
    or found == stamp.first_form_of(show, slides).bytes
    or look_like_show(out.frames, show, slides, ticks)

  if is_same_show { ticks } else { [] }
}

// Returns those of the ticks, which are in order, whose files are just what the show would draw.
fn matching_frames(folder: io.Folder, show: Show, slides: [Picture], ticks: [Size]) -> List<Size>
    fails io.Error {
  var bank = show.bank(), matching = List<Size>()
  for batch in ticks.chunks(batch_size) {
    for index, likeness in compare_frames(folder, show, slides, batch, edit bank) {
      if likeness == :same { matching.push(batch[index]) }
    }
  }

  matching
}

// Whether frames that are all of one show are of this one, going by what they look like.
fn look_like_show(folder: io.Folder, show: Show, slides: [Picture], ticks: [Size]) -> Bool
    fails io.Error {
  var bank = show.bank(), has_match = false
  for batch in ticks.chunks(batch_size) {
    likenesses = compare_frames(folder, show, slides, batch, edit bank)
    if likenesses.has(:different) { return false }
    has_match = has_match or likenesses.has(:same)
  }

  has_match
}

// How a file compares with the frame that the show would draw.
type Likeness =
  | same
  | different  // it's another picture of that size
  | unclear    // it's damaged, of another size, or saved by another program

fn compare_frames(
  folder: io.Folder,
  show: Show,
  slides: [Picture],
  batch: [Size],
  edit bank: Bank,
) -> List<Likeness> fails io.Error {
  proved require bank.is_on_track()

  claim bank.is_on_track()

  var snapshots = List<Snapshot>()
  for at in batch { snapshots.push(snapshot_at(edit bank, at)) }

  cores.map(snapshots, snapshot => {
    likeness_of(folder.read(frame_name(snapshot.at)), preview.draw(show.board, slides, snapshot))
  })
}

fn likeness_of(file: [u8], frame: Picture) -> Likeness {
  if file == png_write.encode(frame) { return :same }
  found = png_read.decode(file) catch _ { return :unclear }
  is_same_size = found.width == frame.width and found.height == frame.height
  if is_same_size and found.rgb != frame.rgb { :different } else { :unclear }
}
