// The loading lists, for whoever fills the trays.
import ./rehearsal { Show }

pub fn lists(show: Show) -> Text {
  var text = "Set every tray to slot 1 before the track starts.\n", projector = 0
  for stack in show.board.stacks {
    for place in 1..=stack.size {
      slides = show.loading[projector]
      projector += 1
      text.add("\nProjector {projector} ({stack.name} {place} of {stack.size}): ")
      text.add("{slides.size.with_noun("slide", "slides")}\n")
      for index, picture in slides {
        text.add("{"{index + 1}".pad_start(5)}  {show.board.pictures[picture]}\n")
      }
    }
  }

  text
}
