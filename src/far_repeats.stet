// Finds where a track's words repeat an earlier round of an animation, however far back that is,
// and even if the projectors have since traded places.
part of track

// The projectors that have had orders, the latest first. A projector's rank is its place here. One
// that has had none comes after all of those, by its number.
type Ranks { form: Form, latest: List<Size> = [] }

// Returns the word with its projector's rank in place of its number, and notes the order.
fn Ranks.note(edit self, word: Size) -> Size {
  (opcode, projector) = @form.split_word(word)
  if not opcode.is_order() { return word }

  place = @latest.find(projector)
  rank = place else @latest.size + projector
  if place is some(index) { _ = @latest.remove(index) }
  @latest.insert(0, projector)
  @form.word_of(opcode, rank)
}

// Returns the word with the number of the projector that now has its rank.
fn Ranks.numbered(self, ranked_word: Size) -> Size {
  (opcode, rank) = @form.split_word(ranked_word)
  if not opcode.is_order() { return ranked_word }

  @form.word_of(opcode, @latest.get(rank) else rank - @latest.size)
}

fn Opcode.is_order(self) -> Bool { self is not :wait | :set_length | :set_level | :near_repeat }

data Repeat { count: Size = 0, distance: Size = 0 }

// The repeat that starts at `at`, and copies from this far back for as long as the words agree.
fn repeat_from(words: [Size], at: Size, distance: Size) -> Repeat {
  var count = 0
  while at + count < words.size and words[at + count] == words[at + count - distance] { count += 1 }

  Repeat { count, distance }
}

type RoundFinder {
  ranked_words: List<Size>,
  times: List<Int>,      // the tick in which each word is read
  waiting: [Animation],  // those that haven't begun, in order of time
  running: List<Animation> = [],
}

fn RoundFinder.new(
  form: Form,
  lead_in: Span,
  words: [Size],
  animations: [Animation],
) -> RoundFinder {
  var ranks = Ranks { form }, ranked_words = List<Size>(), times = List<Int>(), now = -lead_in
  for word in words {
    ranked_words.push(ranks.note(word))
    times.push(now)
    if form.split_word(word) is (:wait, ticks) { now += ticks }
  }

  RoundFinder { ranked_words, times, waiting: animations }
}

// Returns the longest repeat of an earlier round that starts at `at`. Calls have to come in order.
fn RoundFinder.repeat_at(edit self, at: Size) -> Repeat {
  now = @times[at]
  while @waiting.first() is some(next) and next.at <= now {
    @running.push(next)
    @waiting = @waiting[1..]
  }

  @running.retain(animation => now < animation.end)
  animation = @running.max_by(each => each.round) else return Repeat {}
  rounds_done = (now - animation.at) / animation.round
  are_in_step = @running.all(other => animation.round % other.round == 0)
  if rounds_done == 0 or not are_in_step { return Repeat {} }

  // The words may only come round again after several rounds. Any such cycle is soon found by
  // looking back to the last round whose number is a power of two.
  landmark = (1 << (rounds_done - 1).bit_width()) / 2
  last = @repeat_since(at, animation.round)
  earlier = @repeat_since(at, (rounds_done - landmark) * animation.round)
  if earlier.count > last.count { earlier } else { last }
}

// The repeat of the words that were read this many ticks sooner.
fn RoundFinder.repeat_since(self, at: Size, ticks: Int) -> Repeat {
  distance = @first_word_from(@times[at]) - @first_word_from(@times[at] - ticks)
  if distance == 0 { Repeat {} } else { repeat_from(@ranked_words, at, distance) }
}

fn RoundFinder.first_word_from(self, tick: Int) -> Size {
  @times.partition_point(time => time < tick)
}
