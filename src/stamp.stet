// A stamp tells one show's preview from another's. The track and the lists can't, since they're the
// same after a picture is retouched or a stack is aimed elsewhere.
import parallel
import xxh
import ./picture { Picture }
import ./rehearsal { Show }

// Raise this when frames come to be drawn differently, so that the old ones aren't kept.
const drawing_version = 1

// Returns a hash of all that decides the frames. A tray's size only matters on its way home.
pub fn of(show: Show, slides: [Picture]) -> Text {
  board = show.board
  timing = board.timing
  tray_size = if board.loops() { board.tray_size } else { 0 }
  stacks = board.stacks.map(stack => (stack.size, stack.x, stack.y))
  pixels = parallel.map(slides, slide => xxh.xxh64(slide.rgb))

  facts = "{drawing_version} {board.slide_width}x{board.slide_height} {stacks} {tray_size} "
    + "{timing.travel} {timing.warmup} {timing.afterglow} {show.loading} {pixels}\n"

  "{xxh.xxh64(concat([facts, show.track_bytes])).hex(16)}\n"
}
