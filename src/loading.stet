// The loading lists, for whoever fills the trays.
import ./clock
import ./rehearsal { Show }

pub fn lists(show: Show) -> Text {
  var text = "Set every tray to slot 1 before the track starts.\n", projector = 0
  if show.board.loops() {
    text.add("The show repeats every {clock.format(show.board.end)}. ")
    text.add("Use trays of exactly {show.board.tray_size.with_noun("slot", "slots")}.\n")
  }

  for stack in show.board.stacks {
    for place in 1..=stack.size {
      slides = show.loading[projector]
      projector += 1
      text.add("\nProjector {projector} ({stack.name} {place} of {stack.size}): ")
      text.add("{slides.size.with_noun("slide", "slides")}\n")
      for index, picture in slides {
        text.add("{"{index + 1}".pad_start(5)}  {show.board.pictures[picture]}\n")
      }
    }
  }

  text
}
