// OUT as a run holds it: open and locked. Its path may come to lead to another show's folder, as
// when it's moved aside while the run is paused, so files are only reached through these handles.
import file_details
import io
import system
import ./out_names { frames_name }

pub type HeldFolder {
  pub readonly top: io.Folder,
  pub readonly frames: io.Folder,
  path: Path,  // only for following links
  locks: (io.Lock, io.Lock),
}

// Makes the folders if they're missing, and waits for other runs. The frames have a lock of their
// own, since they could be moved into another OUT.
pub fn hold(take path: Path) -> HeldFolder fails io.Error {
  top = io.Folder.open_or_create(path)
  top_lock = top.lock()
  name = behind_link(top, path, frames_name)
  top.make_folders(name)
  frames = top.subfolder(name)
  locks = (top_lock, frames.lock())
  HeldFolder { top, frames, path, locks }
}

// A handle follows no link, but one of OUT's names may be a link to elsewhere inside it.
fn behind_link(top: io.Folder, path: Path, name: Str) -> Text fails io.Error {
  if top.stat(name)?.kind != :link { return name }

  var target = system.decode_file_name(file_details.link_target_in(top, name))
  if target.starts_with("/") {
    target = path.relative_path_of(target) catch _ { fail top.error(name, :denied) }
  }

  file_details.resolve_inside_text(path, target, :follow) catch e { fail top.error(name, e.reason) }
}

pub fn HeldFolder.read_if_there(self, name: Str) -> List<u8>? fails io.Error {
  @top.read(behind_link(@top, @path, name)) catch io.Error { reason: :missing, .. } { return none }
}

pub fn HeldFolder.save(self, name: Str, bytes: [u8]) fails io.Error {
  claim if succeeds { io.Folder.save(_, _, _, durable: true) returned _ }

  @top.save(behind_link(@top, @path, name), bytes)
}

// Fails if the frames have been moved out, or others put in their place.
pub fn HeldFolder.check_has_frames(self) fails io.Error {
  found = @top.subfolder(behind_link(@top, @path, frames_name))
  if not file_details.metadata_of(found).is_same_file(file_details.metadata_of(@frames)) {
    fail @top.error(frames_name, :changed)
  }
}
