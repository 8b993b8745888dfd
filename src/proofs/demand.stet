// What a storyboard demands of a stack, whichever way its trays are loaded. This defines, for
// claims to use, when a cue is in trouble. It shares no code with the planner.
import ../projector { Timing }
import ../storyboard { Cue, PictureId, Storyboard, cues_on, level_in }

// Whether a cue cuts into the one before it on its stack, or more pictures need a projector at its
// time than the stack has.
pub spec fn is_impossible(board: Storyboard, index: Int) -> Bool {
  cue = board.cues.get(index) else return false
  stack = board.stacks.get(cue.stack) else return true
  earlier = cues_on(board.cues[..index], cue.stack)
  cuts_in(cue, earlier)
    or pictures_in_need(earlier + [cue], board.timing, board.pictures.size).size > stack.size
}

pub spec fn cuts_in(cue: Cue, earlier: [Cue]) -> Bool {
  earlier.last() is some(last) and cue.at < last.at + last.length
}

pub spec fn pictures_in_need(cues: [Cue], timing: Timing, picture_count: Int) -> [Int] {
  range_list(0, picture_count).filter(picture => needs_projector(cues, timing, picture))
}

// Whether a picture keeps a projector to itself at the time of the last of a stack's cues: it's in
// that cue's scene, or it went out too lately for its projector to have changed slides.
pub spec fn needs_projector(cues: [Cue], timing: Timing, picture: Int) -> Bool {
  cue = cues.last() else return false
  free = free_from(cues, timing, picture) else return true
  free > cue.at
}

// When the projector that last showed a picture could show another, or none while it's lit.
pub spec fn free_from(cues: [Cue], timing: Timing, picture: Int) -> Int? {
  cue = cues.last() else return 0
  if cue.scene.any(slide => slide.picture == picture) { return none }
  free_from(cues[..cues.size - 1], timing, picture)
    else cue.at + max(cue.fade, timing.afterglow) + timing.travel + timing.warmup
}

// If no cue is impossible, each is asked for in full, from the end of its fade until it's over.
pub proof fn cue_stands(board: Storyboard, index: Int, picture: PictureId, now: Int) {
  require board.is_well_formed(),
    every other in 0..board.cues.size { not is_impossible(board, other) }
  require board.cues.get(index) is some(cue) and cue.at + cue.fade - 1 <= now < cue.at + cue.length

  claim board.level_asked(board.cues[index].stack, picture, now)
    == level_in(board.cues[index].scene, picture)

  stays_last(board, index, now, board.cues.size)
}

proof fn stays_last(board: Storyboard, index: Int, now: Int, count: Int) {
  require board.is_well_formed(),
    every other in 0..board.cues.size { not is_impossible(board, other) }
  require 0 <= index < count <= board.cues.size
  require board.cues[index].at <= now < board.cues[index].at + board.cues[index].length

  claim cues_on(board.cues[..count].filter(cue => cue.at <= now), board.cues[index].stack).last()
    == board.cues[index]
  claim cues_on(board.cues[..count], board.cues[index].stack).last() is some(last)
    and (last == board.cues[index] or last.at > now)

  if count > index + 1 { stays_last(board, index, now, count - 1) }
}
