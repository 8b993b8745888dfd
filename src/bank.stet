// A bank of loaded projectors that follows a cue track, one tick at a time. It knows nothing of the
// cues that the track was made from.
import ./projector { Fault, Projector }
import ./storyboard { PictureId, Storyboard }
import ./track { Track }

// A projector in its place, with its tray.
pub data Station { stack: Size, slides: List<PictureId>, projector: Projector }

// The picture in the gate, or none if the tray is empty.
pub fn Station.picture(self) -> PictureId? { @slides.get(@projector.slot) }

pub type Bank {
  pub readonly stations: List<Station>,
  pub readonly next_tick: Int,
  track: Track,
  next_order: Size = 0,
}

pub data Refusal { at: Int, projector: Size, fault: Fault }

// `loading` has each projector's slides, stack by stack.
pub fn Bank.new(board: Storyboard, loading: [List<PictureId>], take track: Track) -> Bank {
  require loading.size == board.stacks.sum(stack => stack.size)

  var stations = List<Station>()
  for index, stack in board.stacks {
    for _ in 0..stack.size {
      slides = loading[stations.size]
      stations.push(Station {
        stack: index,
        slides,
        projector: Projector(board.timing, slides.size),
      })
    }
  }

  Bank { stations, next_tick: -track.lead_in, track }
}

// Runs the track, the motors and the lamps until the tick at `time` is over.
pub fn Bank.run_through(edit self, time: Int) fails Refusal {
  while @next_tick <= time {
    while @track.orders.get(@next_order) is some(order) and order.at == @next_tick {
      @stations[order.projector].projector.obey(order.command) catch fault {
        fail Refusal { at: order.at, projector: order.projector, fault }
      }

      @next_order += 1
    }

    for edit station in @stations { station.projector.tick() }
    @next_tick += 1
  }
}
