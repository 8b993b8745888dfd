// A bank of loaded projectors that follows a cue track, one tick at a time. It knows nothing of the
// cues that the track was made from.
import ./projector { Fault, Projector, Timing }
import ./proofs/playback { obeying, projector_at }
import ./storyboard { PictureId, Storyboard }
import ./track { Track, orders_for }

// A projector in its place, with its tray.
pub data Station { stack: Size, slides: List<PictureId>, projector: Projector }

// The picture in the gate, or none if the tray is empty.
pub fn Station.picture(self) -> PictureId? { @slides.get(@projector.slot) }

pub type Bank {
  pub readonly stations: List<Station>,
  pub readonly next_tick: Int,
  pub readonly timing: Timing,
  pub readonly tray_size: Size,
  pub readonly track: Track,
  track_time: Int,  // the same as next_tick, until a loop starts again
  next_order: Size = 0,
}

// Whether each projector is just as the track's earlier ticks have left it.
pub spec fn Bank.is_on_track(self) -> Bool {
  @track.is_in_order()
    and -@track.lead_in <= @next_tick
    and @track_time == @track.time_at(@next_tick)
    and @next_order <= @track.orders.size
    and every index, order in @track.orders { (index < @next_order) == (order.at < @track_time) }
    and every number, station in @stations {
      projector_at(@track, @timing, @tray_size, number, station.slides.size, @next_tick)
        == station.projector
    }
}

pub data Refusal { at: Int, projector: Size, fault: Fault }

// Whether the bank has this equipment, these trays and this track.
pub spec fn is_bank_of(
  bank: Bank,
  board: Storyboard,
  loading: [List<PictureId>],
  track: Track,
) -> Bool {
  bank.track == track
    and bank.timing == board.timing
    and bank.tray_size == board.tray_size
    and bank.stations.size == loading.size
    and are_in_place(bank.stations, board, loading)
}

// Whether each station has its own tray, and is in its own stack.
pub spec fn are_in_place(
  stations: [Station],
  board: Storyboard,
  loading: [List<PictureId>],
) -> Bool {
  stations.size <= loading.size and every number, station in stations {
    station.slides == loading[number]
      and board.first_projector(station.stack) <= number < board.first_projector(station.stack + 1)
  }
}

// `loading` has each projector's slides, stack by stack.
pub fn Bank.new(board: Storyboard, loading: [List<PictureId>], take track: Track) -> Bank {
  require loading.size == board.stacks.sum(stack => stack.size)

  claim result.track == track
    and result.timing == board.timing
    and result.tray_size == board.tray_size
    and result.next_tick == -track.lead_in
  claim result.stations.size == loading.size and are_in_place(result.stations, board, loading)
  claim if track.is_in_order() { result.is_on_track() }

  var stations = List<Station>()
  for index, stack in board.stacks {
    invariant stations.size == board.first_projector(index)
      and are_in_place(stations, board, loading)
    invariant every station in stations {
      station.projector == Projector(board.timing, board.tray_size, station.slides.size)
    }

    for place in 0..stack.size {
      invariant stations.size == board.first_projector(index) + place
        and are_in_place(stations, board, loading)

      slides = loading[stations.size]
      stations.push(Station {
        stack: index,
        slides,
        projector: Projector(board.timing, board.tray_size, slides.size),
      })
    }
  }

  Bank {
    stations,
    next_tick: -track.lead_in,
    timing: board.timing,
    tray_size: board.tray_size,
    track,
    track_time: -track.lead_in,
  }
}

// Runs the track, the motors and the lamps until the tick at `time` is over.
pub fn Bank.run_through(edit self, time: Int) fails Refusal {
  proved require @is_on_track()

  claim if succeeds {
    @is_on_track() and @next_tick == max(old @next_tick, time + 1)
  }

  claim @has_equipment_of(old self)

  while @next_tick <= time { @run_tick() }
}

spec fn Bank.has_equipment_of(self, other: Bank) -> Bool {
  @track == other.track
    and @timing == other.timing
    and @tray_size == other.tray_size
    and @stations.size == other.stations.size
    and every number, station in @stations {
      station.stack == other.stations[number].stack
        and station.slides == other.stations[number].slides
    }
}

inline fn Bank.run_tick(edit self) fails Refusal {
  proved require @is_on_track()

  claim if succeeds { @is_on_track() and @next_tick == old @next_tick + 1 }
  claim @has_equipment_of(old self)

  prove every number, station in @stations {
    obeying(station.projector, orders_for(@track.orders[..@next_order], number), @track_time)
      == station.projector
  } by {
    playback.other_ticks_are_ignored(
      station.projector,
      [],
      orders_for(@track.orders[..@next_order], number),
      @track_time,
    )
  }

  while @track.orders.get(@next_order) is some(order) and order.at == @track_time {
    invariant every number, station in @stations {
      obeying(
        old @stations[number].projector,
        orders_for(@track.orders[..@next_order], number),
        @track_time,
      ) == station.projector
    }

    @stations[order.projector].projector.obey(order.command) catch fault {
      fail Refusal { at: @next_tick, projector: order.projector, fault }
    }

    @next_order += 1
  }

  prove every number, station in @stations {
    obeying(old @stations[number].projector, orders_for(@track.orders, number), @track_time)
      == station.projector
  } by {
    playback.other_ticks_are_ignored(
      old @stations[number].projector,
      orders_for(@track.orders[..@next_order], number),
      orders_for(@track.orders[@next_order..], number),
      @track_time,
    )
  }

  for edit station in @stations { station.projector.tick() }
  proof playback.time_moves_on(@track, @next_tick)
  @next_tick += 1
  @track_time += 1
  if @track.loops and @track_time == @track.end {
    @track_time = -@track.lead_in
    @next_order = 0
  }
}
