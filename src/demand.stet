// What a storyboard demands of a stack, whichever way its trays are loaded. This defines, for
// claims to use, when a cue is in trouble. It shares no code with the planner.
import ./projector { Timing }
import ./storyboard { Cue, Storyboard, cues_on }

// Whether a cue cuts into the one before it on its stack, or more pictures need a projector at its
// time than the stack has.
pub spec fn is_impossible(board: Storyboard, index: Int) -> Bool {
  cue = board.cues.get(index) else return false
  stack = board.stacks.get(cue.stack) else return true
  earlier = cues_on(board.cues[..index], cue.stack)
  cuts_in(cue, earlier)
    or pictures_in_need(earlier + [cue], board.timing, board.pictures.size).size > stack.size
}

pub spec fn cuts_in(cue: Cue, earlier: [Cue]) -> Bool {
  earlier.last() is some(last) and cue.at < last.at + last.length
}

pub spec fn pictures_in_need(cues: [Cue], timing: Timing, picture_count: Int) -> [Int] {
  range_list(0, picture_count).filter(picture => needs_projector(cues, timing, picture))
}

// Whether a picture keeps a projector to itself at the time of the last of a stack's cues: it's in
// that cue's scene, or it went out too lately for its projector to have changed slides.
pub spec fn needs_projector(cues: [Cue], timing: Timing, picture: Int) -> Bool {
  cue = cues.last() else return false
  free = free_from(cues, timing, picture) else return true
  free > cue.at
}

// When the projector that last showed a picture could show another, or none while it's lit.
pub spec fn free_from(cues: [Cue], timing: Timing, picture: Int) -> Int? {
  cue = cues.last() else return 0
  if cue.scene.any(slide => slide.picture == picture) { return none }
  free_from(cues[..cues.size - 1], timing, picture)
    else cue.at + max(cue.fade, timing.afterglow) + timing.travel + timing.warmup
}
