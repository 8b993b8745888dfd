// Decides which of OUT's earlier frames stay, for --keep-frames.
import io
import ./clock { max_ticks }
import ./frame_files { compare_frames }
import ./held_folder { HeldFolder }
import ./out_names { frame_tick, stamp_name, track_name }
import ./picture { Picture }
import ./rehearsal { Show }
import ./stamp { Stamp }

// Returns the ticks of the frames in `out` that are this show's, in order.
pub fn frames_of_show(out: HeldFolder, show: Show, slides: [Picture], stamp: Stamp) -> List<Size>
    fails io.Error {
  found = out.read_if_there(stamp_name) else return kept_with_no_stamp(out, show, slides)
  match stamp.judge(found) {
    :this_show => candidates(out, show)
    :another_show => []
    :undecided => kept_with_undecided_stamp(out, show, slides)
  }
}

// Nothing says that the frames in a folder from before the stamp are all of one show. So each stays
// if it's just what this one would draw.
fn kept_with_no_stamp(out: HeldFolder, show: Show, slides: [Picture]) -> List<Size> fails io.Error {
  ticks = candidates(out, show)
  var kept = List<Size>()
  for index, likeness in compare_frames(out.frames, show, slides, ticks) {
    if likeness == :same { kept.push(ticks[index]) }
  }

  kept
}

// The frames are all of one show, so they stay or go together, by whether they look like this one.
fn kept_with_undecided_stamp(out: HeldFolder, show: Show, slides: [Picture]) -> List<Size>
    fails io.Error {
  ticks = candidates(out, show)
  likenesses = compare_frames(out.frames, show, slides, ticks, stop_at: :different)
  if likenesses.has(:same) and not likenesses.has(:different) { ticks } else { [] }
}

// Returns the ticks of the files that could be this show's frames, in order, without reading them.
fn candidates(out: HeldFolder, show: Show) -> List<Size> fails io.Error {
  // Another show's track outranks any stamp, since builds from before the stamp don't update it. A
  // missing track says nothing, since an interrupted run leaves none.
  if out.read_if_there(track_name) is some(bytes) and bytes != show.track_bytes { return [] }

  last = if show.board.loops() { max_ticks } else { show.board.end }
  out.frames.list()
    .filter(entry => entry.stat.kind == :file and entry.stat.size > 0)
    .filter_map(entry => frame_tick(entry.name))
    .filter(at => at <= last)
}
