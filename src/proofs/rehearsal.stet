// The steps of the proof that a rehearsal covers every tick and every cue.
part of rehearsal

// Whether the first `count` cues, and no others, have begun by the tick `now`.
spec fn have_begun(cues: [Cue], count: Int, now: Int) -> Bool {
  0 <= count <= cues.size and every index, cue in cues { (index < count) == (cue.at <= now) }
}

spec fn are_following(intents: [Intent], board: Storyboard, count: Int, now: Int) -> Bool {
  0 <= count <= board.cues.size
    and intents.size == board.stacks.size
    and every stack, intent in intents {
      is_following(intent, cues_on(board.cues[..count], stack), now)
    }
}

// Whether the intent is that of the last of a stack's cues, as the tick `now` begins.
spec fn is_following(intent: Intent, begun: [Cue], now: Int) -> Bool {
  cue = begun.last() else return intent.before.is_empty() and intent.after.is_empty()
  intent.after == cue.scene
    and intent.fade == cue.fade
    and intent.left == max(cue.at + cue.fade - now, 0)
    and if begun.size > 1 {
      intent.before == begun[begun.size - 2].scene
    } else {
      intent.before.is_empty()
    }
}

spec fn are_at_rest(board: Storyboard, loading: [List<PictureId>], track: Track) -> Bool {
  every number, slides in loading {
    comes_to_rest(track, board.timing, board.tray_size, number, slides.size)
  }
}

proof fn rest_is_enough(board: Storyboard, loading: [List<PictureId>], track: Track) {
  require not track.loops or (track.period() > 0 and are_at_rest(board, loading, track))

  claim not track.loops or repeats_forever(board, loading, track)

  if track.loops {
    prove every number, slides in loading {
      every now: Int {
        now < -track.lead_in
          or repeats_at(track, board.timing, board.tray_size, number, slides.size, now)
      }
    } by {
      if now >= -track.lead_in {
        showings.always_repeats(track, board.timing, board.tray_size, number, slides.size, now)
      }
    }
  }
}

// A stack that shows just its intent shows what the storyboard asks for.
proof fn stack_is_right(
  bank: Bank,
  board: Storyboard,
  loading: [List<PictureId>],
  intent: Intent,
  count: Int,
  stack: Int,
  now: Int,
) {
  require bank.is_on_track(),
    is_bank_of(bank, board, loading, bank.track),
    bank.next_tick == now + 1
  require 0 <= board.first_projector(stack) <= board.first_projector(stack + 1) <= loading.size
  require have_begun(board.cues, count, now)
  require is_following(intent, cues_on(board.cues[..count], stack), now + 1)
  require shows_just(
    bank.stations[board.first_projector(stack)..board.first_projector(stack + 1)],
    intent,
  )

  claim is_stack_right(board, loading, bank.track, stack, now)

  prove every picture: PictureId {
    level_played(board, loading, bank.track, stack, picture, now)
      == board.level_asked(stack, picture, now)
  } by {
    bank_is_played(bank, board, loading, stack, picture)
    intent_is_asked(intent, board, count, stack, picture, now)
  }
}

proof fn intent_is_asked(
  intent: Intent,
  board: Storyboard,
  count: Int,
  stack: Int,
  picture: PictureId,
  now: Int,
) {
  require have_begun(board.cues, count, now)
  require is_following(intent, cues_on(board.cues[..count], stack), now + 1)

  claim intent.level_of(picture) == board.level_asked(stack, picture, now)

  prove board.cues.filter(cue => cue.at <= now) == board.cues[..count]
}

proof fn bank_is_played(
  bank: Bank,
  board: Storyboard,
  loading: [List<PictureId>],
  stack: Int,
  picture: PictureId,
) {
  require bank.is_on_track(), is_bank_of(bank, board, loading, bank.track)
  require 0 <= board.first_projector(stack) <= board.first_projector(stack + 1) <= loading.size

  claim level_shown(
    bank.stations[board.first_projector(stack)..board.first_projector(stack + 1)],
    picture,
  ) == level_played(board, loading, bank.track, stack, picture, bank.next_tick - 1)
}

pub proof fn every_cue_is_shown(show: Show) {
  require show.board.is_well_formed(),
    every index in 0..show.board.cues.size { not demand.is_impossible(show.board, index) }

  claim every cue in show.board.cues { show.shows(cue) }

  prove every index, cue in show.board.cues {
    every now in cue.at + cue.fade - 1..cue.at + cue.length {
      every picture: PictureId {
        show.board.level_asked(cue.stack, picture, now) == level_in(cue.scene, picture)
      }
    }
  } by {
    demand.cue_stands(show.board, index, picture, now)
  }
}
