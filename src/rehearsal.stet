// Plays the bytes of a cue track on the loaded projectors, and compares every tick with the
// storyboard. Nothing here trusts the planner.
import ./bank { Bank, Refusal, Station }
import ./clock { Span }
import ./projector { Level, fade_level }
import ./storyboard { Cue, PictureId, Slide, Storyboard, level_in }
import ./track { Track }

// A show that has been through its rehearsal, which is the only way to get one.
pub type Show {
  pub readonly board: Storyboard,
  pub readonly loading: List<List<PictureId>>,
  pub readonly track_bytes: List<u8>,
  track: Track,
}
  claim @track.is_in_order()

// Returns the bank as it stands before the track starts.
pub fn Show.bank(self) -> Bank {
  claim result.is_on_track()

  Bank(@board, @loading, @track)
}

pub type Flaw = unreadable_track | refused(Refusal) | wrong_light(at: Int, stack: Size)

pub fn rehearse(
  take board: Storyboard,
  take loading: List<List<PictureId>>,
  take track_bytes: List<u8>,
) -> Show fails Flaw {
  decoded = track.decode(track_bytes) else fail :unreadable_track
  var bank = Bank(board, loading, decoded)
  var intents = List.filled(board.stacks.size, Intent {}), next_cue = 0
  for now in -decoded.lead_in..=max(board.end, decoded.end) {
    invariant bank.is_on_track()

    while board.cues.get(next_cue) is some(cue) and cue.at == now {
      intents[cue.stack].start(cue)
      next_cue += 1
    }

    bank.run_through(now) catch refusal { fail :refused(refusal) }

    var first = 0
    for index, edit intent in intents {
      intent.tick()
      stations = bank.stations[first..first + board.stacks[index].size]
      if not shows_just(stations, intent) { fail :wrong_light(now, index) }
      first += stations.size
    }
  }

  Show { board, loading, track_bytes, track: decoded }
}

// What the storyboard wants of one stack: a fade from one scene to the next.
type Intent { before: List<Slide> = [], after: List<Slide> = [], fade: Span = 1, left: Size = 0 }
  where left <= fade

fn Intent.start(edit self, cue: Cue) {
  self = Intent { before: @after, after: cue.scene, fade: cue.fade, left: cue.fade }
}

fn Intent.tick(edit self) {
  if @left > 0 { @left -= 1 }
}

fn Intent.level_of(self, picture: PictureId) -> Level {
  fade_level(level_in(@before, picture), level_in(@after, picture), @fade, @left)
}

// The level at which the dimmers are showing a picture. This leaves out the afterglow, which can
// only be of a slide that was just shown, since its tray can't have moved.
fn level_shown(stations: [Station], picture: PictureId) -> Int {
  stations.sum(station => if station.picture() == picture { station.projector.level() } else { 0 })
}

fn is_as_intended(stations: [Station], intent: Intent, picture: PictureId) -> Bool {
  level_shown(stations, picture) == intent.level_of(picture)
}

// Whether a stack shows all that it should, and nothing else.
fn shows_just(stations: [Station], intent: Intent) -> Bool {
  claim if result {
    every picture: PictureId { level_shown(stations, picture) == intent.level_of(picture) }
  }

  intent.before.all(slide => is_as_intended(stations, intent, slide.picture))
    and intent.after.all(slide => is_as_intended(stations, intent, slide.picture))
    and stations.all(station => {
      station.projector.level() == 0
        or (station.picture() is some(picture) and is_as_intended(stations, intent, picture))
    })
}
