// Writes a show to OUT, in an order that's safe wherever the run stops.
import io
import ./frame_files { Frames, remove_frames, write_frames }
import ./held_folder { HeldFolder }
import ./kept_frames { frames_of_show }
import ./loading
import ./out_names { loading_name, stamp_name, track_name }
import ./picture { Picture }
import ./rehearsal { Show }
import ./stamp { Stamp }

// Returns how many earlier frames stayed, apart from those that were drawn again.
//
// The old track goes first and the new one comes last, so a track is never found beside the loading
// lists of another show. The stamp changes once the old frames are gone for good, and before any
// new one is drawn, so it's true however the run ends.
pub fn write(
  out: HeldFolder,
  show: Show,
  slides: [Picture],
  frames: Frames,
  keep_frames: Bool,
) -> Size fails io.Error {
  // The crash simulation wouldn't notice if the removal weren't synced.
  claim before io.Folder.save(_, _, _) {
    io.Folder.remove(out.top, track_name, durable: true) returned _
  }

  // The steps that keep the stamp true.
  claim before io.Folder.sync(_, _) { remove_frames(folder: out.frames) returned _ }
  claim before io.Folder.save(_, _, _) { io.Folder.sync(out.frames, "") returned _ }
  claim before write_frames(_, _, _, _) { HeldFolder.save(out, stamp_name, _) returned _ }

  stamp = Stamp(show, slides)
  staying: List<Size> = if keep_frames { frames_of_show(out, show, slides, stamp) } else { [] }
  out.top.remove(track_name)
  remove_frames(out.frames, Set.of(staying))
  out.frames.sync()
  out.save(stamp_name, stamp.line)
  write_frames(out.frames, show, slides, frames)
  out.check_has_frames()
  out.save(loading_name, loading.lists(show))
  out.save(track_name, show.track_bytes)
  staying.count(at => not frames.has(at))
}
