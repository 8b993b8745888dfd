// Draws what the audience would see at a moment of the show, and the projectors below it.
import ./bank { Station }
import ./light { Beam }
import ./panel
import ./picture { Picture }
import ./storyboard { Storyboard }

// The projectors as they are in one tick.
pub data Snapshot { at: Size, stations: List<Station> }

// `slides` has the storyboard's pictures, at the size of a slide.
pub fn draw(board: Storyboard, slides: [Picture], snapshot: Snapshot) -> Picture {
  screen_width = board.slide_width + (board.stacks.map(stack => stack.x).max() else 0)
  screen_height = board.slide_height + (board.stacks.map(stack => stack.y).max() else 0)
  width = max(screen_width, panel.least_width)

  var frame = Picture.black(width, screen_height + panel.height(width, snapshot.stations.size))
  light.project(
    snapshot.stations.filter_map(station => beam_of(station, board)),
    slides,
    edit frame,
  )
  panel.draw(edit frame, screen_height, snapshot.at, snapshot.stations)
  frame
}

fn beam_of(station: Station, board: Storyboard) -> Beam? {
  glow = station.projector.glow()
  if glow == 0 { return none }

  slide = station.picture() else panic("a rehearsed show never lights an empty gate")
  stack = board.stacks[station.stack]
  Beam { slide, x: stack.x, y: stack.y, glow }
}
