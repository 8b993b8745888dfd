// A stamp tells one show's preview from another's. The track and the lists can't, since they're the
// same after a picture is retouched or a stack is aimed elsewhere.
import parallel
import xxh
import ./picture { Picture }
import ./rehearsal { Show }

// Raise this when frames come to be drawn differently, so that the old ones aren't kept.
const drawing_version = 1

const hash_digits = 16

// Returns a hash of all that decides the frames. A slide only counts by its slot and its pixels.
pub fn of(show: Show, slides: [Picture]) -> Text {
  pixels = pixel_hashes(slides)
  trays = show.loading.map(tray => tray.map(picture => pixels[picture]))
  "2 {hash_of(show, "{trays}")}\n"
}

// The stamp that earlier builds wrote. It also depends on the order in which the storyboard names
// its pictures, so one show can have many.
pub fn first_form_of(show: Show, slides: [Picture]) -> Text {
  "{hash_of(show, "{show.loading} {pixel_hashes(slides)}")}\n"
}

pub fn is_first_form(bytes: [u8]) -> Bool {
  bytes.strip_suffix("\n") is some(digits)
    and digits.size == hash_digits
    and digits.all(digit => digit.to_digit(16) is not none)
}

fn pixel_hashes(slides: [Picture]) -> List<u64> {
  parallel.map(slides, slide => xxh.xxh64(slide.rgb))
}

// `trays` says what's in each slot. A tray's size only matters on its way home.
fn hash_of(show: Show, trays: Str) -> Text {
  board = show.board
  timing = board.timing
  tray_size = if board.loops() { board.tray_size } else { 0 }
  stacks = board.stacks.map(stack => (stack.size, stack.x, stack.y))
  facts = "{drawing_version} {board.slide_width}x{board.slide_height} {stacks} {tray_size} "
    + "{timing.travel} {timing.warmup} {timing.afterglow} {trays}\n"

  xxh.xxh64(concat([facts, show.track_bytes])).hex(hash_digits)
}
