// Shortens a track's words by near and far repeats, and writes those out again.
import ../clock { Span }
import ../storyboard { Animation }
import ./ranks { Ranks }
import ./words { Form }

const repeat_reach = 256
const shortest_repeat = 4  // A shorter one may take more bytes than it saves.

pub const far_repeat_word = 5
const least_far_gain = 8  // It has to stand for this many more words than a near repeat would.

// Replaces runs of words that have just been seen, or were in an earlier round of an animation. A
// repeat may reach into its own output, so one stands for all but the first round or two.
pub fn fold_repeats(form: Form, words: [Size], take rounds: RoundFinder? = none) -> List<Size> {
  var folded = List<Size>(), at = 0
  while at < words.size {
    var near = Repeat {}
    for distance in 1..=min(at, repeat_reach) {
      repeat = repeat_from(words, at, distance)
      if repeat.count > near.count { near = repeat }
    }

    far = if edit rounds is some(finder) { finder.repeat_at(at) } else { Repeat {} }
    if far.count >= near.count + least_far_gain {
      folded.extend([far_repeat_word, far.count, far.distance])
      at += far.count
    } else if near.count >= shortest_repeat {
      folded.push(form.word_of(:near_repeat, near.count * repeat_reach + near.distance - 1))
      at += near.count
    } else {
      folded.push(words[at])
      at += 1
    }
  }

  folded
}

pub fn unfold_repeats(form: Form, folded: [Size]) -> List<Size>? {
  var words = List<Size>(), rest = folded
  var ranks = Ranks(form), ranked_words = List<Size>()  // only as far as a far repeat has needed
  while rest.first() is some(word) {
    rest = rest[1..]
    if word == far_repeat_word {
      [count, distance, ..] = rest else return none
      if not (1 <= distance <= words.size) { return none }
      rest = rest[2..]
      for _ in 0..count {
        for latest in words[ranked_words.size..] { ranked_words.push(ranks.note(latest)) }
        words.push(ranks.numbered(ranked_words[words.size - distance]))
      }
    } else if form.split_word(word) is (:near_repeat, operand) {
      distance = operand % repeat_reach + 1
      if distance > words.size { return none }
      for _ in 0..operand / repeat_reach { words.push(words[words.size - distance]) }
    } else {
      words.push(word)
    }
  }

  words
}

data Repeat { count: Size = 0, distance: Size = 0 }

// The repeat that starts at `at`, and copies from this far back for as long as the words agree.
fn repeat_from(words: [Size], at: Size, distance: Size) -> Repeat {
  var count = 0
  while at + count < words.size and words[at + count] == words[at + count - distance] { count += 1 }

  Repeat { count, distance }
}

pub type RoundFinder {
  ranked_words: List<Size>,
  times: List<Int>,      // the tick in which each word is read
  waiting: [Animation],  // those that haven't begun, in order of time
  running: List<Animation> = [],
}

pub fn RoundFinder.new(
  form: Form,
  lead_in: Span,
  words: [Size],
  animations: [Animation],
) -> RoundFinder {
  var ranks = Ranks(form), ranked_words = List<Size>(), times = List<Int>(), now = -lead_in
  for word in words {
    ranked_words.push(ranks.note(word))
    times.push(now)
    if form.split_word(word) is (:wait, ticks) { now += ticks }
  }

  RoundFinder { ranked_words, times, waiting: animations }
}

// Returns the longest repeat of an earlier round that starts at `at`. Calls have to come in order.
fn RoundFinder.repeat_at(edit self, at: Size) -> Repeat {
  now = @times[at]
  while @waiting.first() is some(next) and next.at <= now {
    @running.push(next)
    @waiting = @waiting[1..]
  }

  @running.retain(animation => now < animation.end)
  animation = @running.max_by(each => each.round) else return Repeat {}
  rounds_done = (now - animation.at) / animation.round
  are_in_step = @running.all(other => animation.round % other.round == 0)
  if rounds_done == 0 or not are_in_step { return Repeat {} }

  // The words may only come round again after several rounds. Any such cycle is soon found by
  // looking back to the last round whose number is a power of two.
  landmark = (1 << (rounds_done - 1).bit_width()) / 2
  last = @repeat_since(at, animation.round)
  earlier = @repeat_since(at, (rounds_done - landmark) * animation.round)
  if earlier.count > last.count { earlier } else { last }
}

// The repeat of the words that were read this many ticks sooner.
fn RoundFinder.repeat_since(self, at: Size, ticks: Int) -> Repeat {
  distance = @first_word_from(@times[at]) - @first_word_from(@times[at] - ticks)
  if distance == 0 { Repeat {} } else { repeat_from(@ranked_words, at, distance) }
}

fn RoundFinder.first_word_from(self, tick: Int) -> Size {
  @times.partition_point(time => time < tick)
}
