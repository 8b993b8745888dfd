// Shortens a track's words by repeats, and writes those out again. A near repeat copies recent
// words just as they are. A far repeat copies an earlier round of an animation, however far back
// that is, and goes by the projectors' ranks.
import ./ranks { Ranks, by_rank }
import ./rounds { RoundFinder }
import ./words { Form }

const near_reach = 256
const shortest_near = 4   // A shorter one may take more bytes than it saves.
const least_far_gain = 8  // It has to stand for this many more words than a near repeat would.

// No fade has a length of 0, so this word is free to begin a far repeat. With no operand, it's the
// same in either form.
pub const far_repeat_word = Form.once.word_of(:set_length, 0)

data Repeat { count: Size = 0, distance: Size = 0 }

// What folded words are made of.
type Piece = word(Size) | near(Repeat) | far(Repeat)

fn put_piece(form: Form, edit folded: List<Size>, piece: Piece) {
  match piece {
    :word(word) => folded.push(word)
    :near(repeat) => {
      folded.push(form.word_of(:near_repeat, repeat.count * near_reach + repeat.distance - 1))
    }
    :far(repeat) => folded.extend([far_repeat_word, repeat.count, repeat.distance])
  }
}

// Returns the piece that starts at `at`, and moves past it. Returns none if it's cut short.
fn read_piece(form: Form, folded: [Size], edit at: Size) -> Piece? {
  word = folded[at]
  at += 1
  if word == far_repeat_word {
    [count, distance, ..] = folded[at..] else return none
    at += 2
    :far(Repeat { count, distance })
  } else if form.split_word(word) is (:near_repeat, operand) {
    :near(Repeat { count: operand / near_reach, distance: operand % near_reach + 1 })
  } else {
    :word(word)
  }
}

// Replaces runs of words that have been seen before. A repeat may reach into its own output, so one
// stands for all but an animation's first round or two. With no finder, there are no far repeats.
pub fn fold_repeats(form: Form, words: [Size], take finder: RoundFinder? = none) -> List<Size> {
  ranked_words: List<Size> = if finder is none { [] } else { by_rank(form, words) }
  var folded = List<Size>(), at = 0
  while at < words.size {
    near = longest_near(words, at)
    far = if edit finder is some(rounds) {
      longest_far(ranked_words, at, edit rounds)
    } else {
      Repeat {}
    }

    if far.count >= near.count + least_far_gain {
      put_piece(form, edit folded, :far(far))
      at += far.count
    } else if near.count >= shortest_near {
      put_piece(form, edit folded, :near(near))
      at += near.count
    } else {
      put_piece(form, edit folded, :word(words[at]))
      at += 1
    }
  }

  folded
}

fn longest_near(words: [Size], at: Size) -> Repeat {
  var longest = Repeat {}
  for distance in 1..=min(at, near_reach) {
    longest = longer(longest, repeat_from(words, at, distance))
  }

  longest
}

fn longest_far(ranked_words: [Size], at: Size, edit finder: RoundFinder) -> Repeat {
  distances = finder.distances_back(at) else return Repeat {}
  var longest = Repeat {}
  for distance in distances {
    if distance > 0 {
      longest = longer(longest, repeat_from(ranked_words, at, distance))
    }
  }

  longest
}

// The first wins a tie.
fn longer(first: Repeat, second: Repeat) -> Repeat {
  if second.count > first.count { second } else { first }
}

// The repeat that starts at `at`, and copies from this far back for as long as the words agree.
fn repeat_from(words: [Size], at: Size, distance: Size) -> Repeat {
  var count = 0
  while at + count < words.size and words[at + count] == words[at + count - distance] { count += 1 }

  Repeat { count, distance }
}

// Returns none if a repeat is cut short, or reaches back before the first word.
pub fn unfold_repeats(form: Form, folded: [Size]) -> List<Size>? {
  var unfolded = Unfolded { ranks: Ranks(form) }, at: Size = 0
  while at < folded.size {
    match try read_piece(form, folded, edit at) {
      :word(word) => unfolded.words.push(word)
      :near(repeat) | :far(repeat) if not unfolded.can_copy(repeat) => return none
      :near(repeat) => unfolded.copy_near(repeat)
      :far(repeat) => unfolded.copy_far(repeat)
    }
  }

  take unfolded.words
}

// The words that have been written out so far.
type Unfolded {
  words: List<Size> = [],
  ranked_words: List<Size> = [],  // only as many as a far repeat has needed
  ranks: Ranks,                   // as they are after those
}

fn Unfolded.can_copy(self, repeat: Repeat) -> Bool { 1 <= repeat.distance <= @words.size }

fn Unfolded.copy_near(edit self, repeat: Repeat) {
  for _ in 0..repeat.count { @words.push(@words[@words.size - repeat.distance]) }
}

fn Unfolded.copy_far(edit self, repeat: Repeat) {
  for _ in 0..repeat.count {
    for word in @words[@ranked_words.size..] { @ranked_words.push(@ranks.note(word)) }
    @words.push(@ranks.numbered(@ranked_words[@words.size - repeat.distance]))
  }
}
