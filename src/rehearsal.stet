// Plays the bytes of a cue track on the loaded projectors, and compares every tick with the
// storyboard. Nothing here trusts the planner.
part proofs/rehearsal

import ./bank { Bank, Refusal, Station, is_bank_of }
import ./clock { Span }
import ./projector { Level, fade_level }
import ./proofs/demand
import ./proofs/playback { level_played, projector_at }
import ./proofs/showings { comes_to_rest, repeats_at }
import ./storyboard { Cue, PictureId, Slide, Storyboard, cues_on, level_in }
import ./track { Track }
import ./track_format

// A show that has been through its rehearsal, which is the only way to get one.
pub type Show {
  pub readonly board: Storyboard,
  pub readonly loading: List<List<PictureId>>,
  pub readonly track_bytes: List<u8>,
  pub readonly track: Track,
}
  claim @track.is_in_order()

  // Every tick is right, from the track's first to the last of the show or the track.
  claim if not @board.loops() {
    not @track.loops and every now in -@track.lead_in..=max(@board.end, @track.end) {
      is_right_at(@board, @loading, @track, now)
    }
  }

  // A loop's first showing is right in every tick, and the next begins at the storyboard's time.
  claim if @board.loops() {
    @track.loops
      and @track.period() == @board.end
      and every now in -@track.lead_in..@board.end { is_right_at(@board, @loading, @track, now) }
  }

  // However long a loop runs, no order is refused, and each showing looks like the one before it.
  claim not @board.loops() or repeats_forever(@board, @loading, @track)

pub spec fn repeats_forever(board: Storyboard, loading: [List<PictureId>], track: Track) -> Bool {
  every number, slides in loading {
    every now: Int {
      now < -track.lead_in
        or repeats_at(track, board.timing, board.tray_size, number, slides.size, now)
    }
  }
}

// Whether, once the tick `now` is over, no order has been refused, and each stack shows every
// picture at the level that the storyboard asks for.
pub spec fn is_right_at(
  board: Storyboard,
  loading: [List<PictureId>],
  track: Track,
  now: Int,
) -> Bool {
  (every number, slides in loading {
    projector_at(track, board.timing, board.tray_size, number, slides.size, now + 1) is not none
  }) and every stack in 0..board.stacks.size { is_stack_right(board, loading, track, stack, now) }
}

pub spec fn is_stack_right(
  board: Storyboard,
  loading: [List<PictureId>],
  track: Track,
  stack: Int,
  now: Int,
) -> Bool {
  every picture: PictureId {
    level_played(board, loading, track, stack, picture, now)
      == board.level_asked(stack, picture, now)
  }
}

// Whether a cue's stack shows its scene and nothing else, from the end of its fade until it's over.
pub spec fn Show.shows(self, cue: Cue) -> Bool {
  every now in cue.at + cue.fade - 1..cue.at + cue.length {
    every picture: PictureId {
      level_played(@board, @loading, @track, cue.stack, picture, now)
        == level_in(cue.scene, picture)
    }
  }
}

// Returns the bank as it stands before the track starts.
pub fn Show.bank(self) -> Bank {
  claim result.is_on_track()
    and is_bank_of(result, @board, @loading, @track)
    and result.next_tick < 0

  Bank(@board, @loading, @track)
}

pub type Flaw =
  | unreadable_track
  | wrong_repeat  // the track doesn't start again when the storyboard does
  | refused(Refusal)
  | wrong_light(at: Int, stack: Size)
  | not_at_rest  // a projector isn't ready when the track starts again

pub fn rehearse(
  take board: Storyboard,
  take loading: List<List<PictureId>>,
  take track_bytes: List<u8>,
) -> Show fails Flaw {
  proved require board.is_well_formed()

  // The show is of just these bytes and trays.
  claim if succeeds {
    result.board == board
      and result.loading == loading
      and result.track_bytes == track_bytes
      and track_format.decode(track_bytes) == result.track
  }

  decoded = track_format.decode(track_bytes) else fail :unreadable_track
  if decoded.loops != board.loops()
      or (decoded.loops and decoded.end != board.end - decoded.lead_in) {
    fail :wrong_repeat
  }

  // One showing of a loop is enough, if it leaves every projector at rest.
  last_tick = if decoded.loops { board.end - 1 } else { max(board.end, decoded.end) }
  var bank = Bank(board, loading, decoded)
  var intents = List.filled(board.stacks.size, Intent {}), next_cue = 0
  for now in -decoded.lead_in..=last_tick {
    invariant bank.is_on_track()
      and bank.next_tick == now
      and is_bank_of(bank, board, loading, decoded)
    invariant have_begun(board.cues, next_cue, now - 1)
      and are_following(intents, board, next_cue, now)
    invariant every earlier in -decoded.lead_in..now {
      is_right_at(board, loading, decoded, earlier)
    }

    invariant not decoded.loops or now <= decoded.end or are_at_rest(board, loading, decoded)

    is_restart = decoded.loops and now == decoded.end
    if is_restart and not bank.stations.all(station => station.projector.is_at_rest()) {
      fail :not_at_rest
    }

    while board.cues.get(next_cue) is some(cue) and cue.at == now {
      invariant are_following(intents, board, next_cue, now)
      invariant every index, other in board.cues {
        if index < next_cue { other.at <= now } else { other.at >= now }
      }

      intents[cue.stack].start(cue)
      next_cue += 1
    }

    bank.run_through(now) catch refusal { fail :refused(refusal) }
    spec started = intents

    var first = 0
    for index, edit intent in intents {
      invariant first == board.first_projector(index) and intents.size == started.size
      invariant every stack in 0..index {
        is_following(intents[stack], cues_on(board.cues[..next_cue], stack), now + 1)
      }

      invariant every stack in index..intents.size { intents[stack] == started[stack] }
      invariant every stack in 0..index { is_stack_right(board, loading, decoded, stack, now) }

      intent.tick()
      stations = bank.stations[first..first + board.stacks[index].size]
      if not shows_just(stations, intent) { fail :wrong_light(now, index) }
      proof stack_is_right(bank, board, loading, intent, next_cue, index, now)
      first += stations.size
    }
  }

  proof rest_is_enough(board, loading, decoded)
  Show { board, loading, track_bytes, track: decoded }
}

// What the storyboard wants of one stack: a fade from one scene to the next.
type Intent { before: List<Slide> = [], after: List<Slide> = [], fade: Span = 1, left: Size = 0 }
  where left <= fade

fn Intent.start(edit self, cue: Cue) {
  self = Intent { before: @after, after: cue.scene, fade: cue.fade, left: cue.fade }
}

fn Intent.tick(edit self) {
  if @left > 0 { @left -= 1 }
}

fn Intent.level_of(self, picture: PictureId) -> Level {
  fade_level(level_in(@before, picture), level_in(@after, picture), @fade, @left)
}

// The level at which the dimmers are showing a picture. This leaves out the afterglow, which can
// only be of a slide that was just shown, since its tray can't have moved.
fn level_shown(stations: [Station], picture: PictureId) -> Int {
  claim never panics

  stations.sum(station => if station.picture() == picture { station.projector.level() } else { 0 })
}

fn is_as_intended(stations: [Station], intent: Intent, picture: PictureId) -> Bool {
  level_shown(stations, picture) == intent.level_of(picture)
}

// Whether a stack shows all that it should, and nothing else.
fn shows_just(stations: [Station], intent: Intent) -> Bool {
  claim if result {
    every picture: PictureId { level_shown(stations, picture) == intent.level_of(picture) }
  }

  intent.before.all(slide => is_as_intended(stations, intent, slide.picture))
    and intent.after.all(slide => is_as_intended(stations, intent, slide.picture))
    and stations.all(station => {
      station.projector.level() == 0
        or (station.picture() is some(picture) and is_as_intended(stations, intent, picture))
    })
}
