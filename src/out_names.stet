// The names of all that a run writes in OUT.
import io

pub const track_name = "cues.bin"
pub const loading_name = "loading.txt"
pub const stamp_name = ".preview-stamp"  // It says which show all the frames are of.
pub const frames_name = "frames"

// A frame is named for its tick, so the names sort in order of time.
const frame_digits = 8

pub fn frame_name(at: Size) -> Text { "{at.zero_pad(frame_digits)}.png" }

// Returns none if the name isn't a frame's.
pub fn frame_tick(name: Str) -> Size? {
  stem = try name.strip_suffix(".png")
  if stem.size != frame_digits { return none }
  Size.of(try stem.parse_digits(10))
}

// Whether writing a show to `out` could replace or remove this file. An input may be a pipe, which
// has no full path for `is_within` to compare.
pub fn is_output(path: Path, out: Path) -> Bool fails io.Error {
  io.is_same_file(path, "{out}/{track_name}")
    or io.is_same_file(path, "{out}/{loading_name}")
    or io.is_same_file(path, "{out}/{stamp_name}")
    or (io.stat(path)?.kind == :file and io.is_within(path, "{out}/{frames_name}"))
}
