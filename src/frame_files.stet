// The files in a folder of frames: removing them, drawing them, and comparing them with a show.
import cores
import file_trees
import io
import ./bank { Bank, are_in_place }
import ./clock { Span }
import ./out_names { frame_name, frame_tick }
import ./picture { Picture }
import ./png_read
import ./png_write
import ./preview { Snapshot }
import ./proofs/playback { projector_at }
import ./rehearsal { Show }

// The ticks that get a preview frame.
pub data Frames { first: Size, step: Span, count: Size }

pub fn Frames.has(self, at: Size) -> Bool {
  claim result == any index in 0..@count { at == @first + index * @step }

  at >= @first and (at - @first) % @step == 0 and (at - @first) / @step < @count
}

// Removes the other frames of earlier runs, even those that were only half written.
pub fn remove_frames(folder: io.Folder, staying: Set<Size>) fails io.Error {
  for name in folder.list_names() {
    if file_trees.is_unfinished(name) or (frame_tick(name) is some(at) and not staying.has(at)) {
      folder.remove(name, durable: false)
    }
  }
}

// The bank has to be run in order, and then a batch of its moments is drawn on all cores.
const batch_size = 256

inline fn snapshot_at(edit bank: Bank, at: Size) -> Snapshot {
  proved require bank.is_on_track()

  bank.run_through(at) catch refusal { panic("a rehearsed track was refused: {refusal}") }
  Snapshot { at, stations: bank.stations }
}

pub fn write_frames(folder: io.Folder, show: Show, slides: [Picture], frames: Frames)
    fails io.Error {
  claim before preview.draw(_, _, snapshot) { is_moment_of(snapshot, show) }

  var bank = show.bank()
  for start in 0..frames.count by batch_size {
    var snapshots = List<Snapshot>()
    for index in start..min(start + batch_size, frames.count) {
      invariant bank.next_tick <= frames.first + index * frames.step
      invariant every snapshot in snapshots { is_moment_of(snapshot, show) }

      snapshots.push(snapshot_at(edit bank, frames.first + index * frames.step))
    }

    _ = cores.map(snapshots, snapshot => {
      file = png_write.encode(preview.draw(show.board, slides, snapshot))
      folder.save(frame_name(snapshot.at), file, durable: false)
    })
  }
}

// Whether a snapshot has all of the show's projectors, just as the track leaves them in its tick.
spec fn is_moment_of(snapshot: Snapshot, show: Show) -> Bool {
  snapshot.stations.size == show.loading.size
    and are_in_place(snapshot.stations, show.board, show.loading)
    and every number, station in snapshot.stations {
      projector_at(
        show.track,
        show.board.timing,
        show.board.tray_size,
        number,
        station.slides.size,
        snapshot.at + 1,
      ) == station.projector
    }
}

// How a file compares with the frame that the show would draw.
pub type Likeness =
  | same
  | different  // it's another picture of that size
  | unclear    // it's damaged, of another size, or saved by another program

// Compares the files for these ticks, which are in order. If it finds one like `stop_at`, it may
// leave out those after it.
pub fn compare_frames(
  folder: io.Folder,
  show: Show,
  slides: [Picture],
  ticks: [Size],
  stop_at: Likeness? = none,
) -> List<Likeness> fails io.Error {
  var bank = show.bank(), likenesses = List<Likeness>()
  for batch in ticks.chunks(batch_size) {
    found = compare_batch(folder, show, slides, batch, edit bank)
    likenesses.extend(found)
    if stop_at is some(likeness) and found.has(likeness) { break }
  }

  likenesses
}

fn compare_batch(
  folder: io.Folder,
  show: Show,
  slides: [Picture],
  batch: [Size],
  edit bank: Bank,
) -> List<Likeness> fails io.Error {
  proved require bank.is_on_track()

  claim bank.is_on_track()

  var snapshots = List<Snapshot>()
  for at in batch { snapshots.push(snapshot_at(edit bank, at)) }

  cores.map(snapshots, snapshot => {
    likeness_of(folder.read(frame_name(snapshot.at)), preview.draw(show.board, slides, snapshot))
  })
}

fn likeness_of(file: [u8], frame: Picture) -> Likeness {
  if file == png_write.encode(frame) { return :same }
  found = png_read.decode(file) catch _ { return :unclear }
  is_same_size = found.width == frame.width and found.height == frame.height
  if is_same_size and found.rgb != frame.rgb { :different } else { :unclear }
}
