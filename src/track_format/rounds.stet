// Finds where an animation's earlier rounds are among a track's words, for far repeats to try.
import ../clock { Span }
import ../storyboard { Animation }
import ./words { Form }

pub type RoundFinder {
  times: List<Int>,      // the tick in which each word is read
  waiting: [Animation],  // those that haven't begun, in order of time
  running: List<Animation> = [],
}

pub fn RoundFinder.new(
  form: Form,
  lead_in: Span,
  words: [Size],
  animations: [Animation],
) -> RoundFinder {
  var times = List<Int>(), now = -lead_in
  for word in words {
    times.push(now)
    if form.split_word(word) is (:wait, ticks) { now += ticks }
  }

  RoundFinder { times, waiting: animations }
}

// Returns how many words it is from `at` back to the same point in two earlier rounds, or none if
// there's no round to try. A distance is 0 if there are no words between. Calls have to come in
// order.
pub fn RoundFinder.distances_back(edit self, at: Size) -> [Size; 2]? {
  now = @times[at]
  while @waiting.first() is some(next) and next.at <= now {
    @running.push(next)
    @waiting = @waiting[1..]
  }

  @running.retain(animation => now < animation.end)
  animation = try @running.max_by(each => each.round)
  rounds_done = (now - animation.at) / animation.round
  are_in_step = @running.all(other => animation.round % other.round == 0)
  if rounds_done == 0 or not are_in_step { return none }

  // The words may only come round again after several rounds. Any such cycle is soon found by
  // looking back to the last round whose number is a power of two.
  landmark = (1 << (rounds_done - 1).bit_width()) / 2
  [
    @words_between(now - animation.round, now),
    @words_between(now - (rounds_done - landmark) * animation.round, now),
  ]
}

fn RoundFinder.words_between(self, from: Int, to: Int) -> Size {
  @times.partition_point(time => time < to) - @times.partition_point(time => time < from)
}
