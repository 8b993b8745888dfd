// Takes a storyboard to a rehearsed show: plans it, closes any loop, and encodes the track.
import ./homing
import ./planner
import ./rehearsal { Show }
import ./storyboard { Storyboard }
import ./track_format

// A show that fits, and for a loop, the soonest time at which it could have started again.
pub data Schedule { show: Show, soonest_loop: Size? }

// What to tell the user of the cue or the loop that doesn't fit.
pub data Misfit { report: Text }

pub fn schedule(take board: Storyboard) -> Schedule fails Misfit {
  proved require board.is_well_formed()

  claim if succeeds {
    result.show.board == board
      and every slides in result.show.loading { slides.size <= board.tray_size }
  }

  claim if succeeds {
    every cue in board.cues { result.show.shows(cue) }
  }

  var plan = planner.plan(board) catch trouble { fail Misfit { report: trouble.describe(board) } }
  var soonest_loop: Size? = none
  if board.loops() {
    plan.track = homing.looping_track(board, plan) catch late {
      fail Misfit { report: late.describe(board) }
    }

    soonest_loop = homing.soonest_loop(board, plan)
  }

  track_bytes = track_format.encode(plan.track, board.animations)
  show = rehearsal.rehearse(board, plan.loading(), track_bytes) catch flaw {
    panic("the planner's own track failed its rehearsal: {flaw}")
  }

  proof rehearsal.every_cue_is_shown(show)
  Schedule { show, soonest_loop }
}
