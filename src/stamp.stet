// A stamp tells one show's preview from another's. The track and the lists can't, since they're the
// same after a picture is retouched or a stack is aimed elsewhere.
import parallel
import xxh
import ./picture { Picture }
import ./rehearsal { Show }

// A stamp's form is the way that it's worked out. Today's is written as this number and a hash. The
// first form, which earlier builds wrote, is a bare hash.
const form_number = 2

// This goes into the hash of either form. Raise it when frames come to be drawn differently, so
// that the old ones aren't kept.
const drawing_version = 1

const hash_digits = 16

// A show's stamp, which is a hash of all that decides its frames.
pub type Stamp {
  pub readonly line: Text,  // in today's form, as it's saved
  first_form: Text,
}

// Today a slide only counts by its slot and its pixels. The first form also depends on the order in
// which the storyboard names its pictures, so one show can have many of those.
pub fn Stamp.new(show: Show, slides: [Picture]) -> Stamp {
  pixels = parallel.map(slides, slide => xxh.xxh64(slide.rgb))
  trays = show.loading.map(tray => tray.map(picture => pixels[picture]))
  Stamp {
    line: "{form_number} {hash_of(show, "{trays}")}\n",
    first_form: "{hash_of(show, "{show.loading} {pixels}")}\n",
  }
}

// Which show a folder's stamp says that its frames are of.
pub type Verdict =
  | this_show
  | another_show  // or else the stamp is damaged
  | undecided     // they're all of one show, which may be this one in other words

pub fn Stamp.judge(self, found: [u8]) -> Verdict {
  if found == @line.bytes or found == @first_form.bytes { return :this_show }
  if is_first_form(found) { :undecided } else { :another_show }
}

fn is_first_form(bytes: [u8]) -> Bool {
  bytes.strip_suffix("\n") is some(digits)
    and digits.size == hash_digits
    and digits.all(digit => digit.to_digit(16) is not none)
}

// `trays` says what's in each slot. A tray's size only matters on its way home.
fn hash_of(show: Show, trays: Str) -> Text {
  board = show.board
  timing = board.timing
  tray_size = if board.loops() { board.tray_size } else { 0 }
  stacks = board.stacks.map(stack => (stack.size, stack.x, stack.y))
  facts = "{drawing_version} {board.slide_width}x{board.slide_height} {stacks} {tray_size} "
    + "{timing.travel} {timing.warmup} {timing.afterglow} {trays}\n"

  xxh.xxh64(concat([facts, show.track_bytes])).hex(hash_digits)
}
