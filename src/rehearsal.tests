import ./clock
import ./homing
import ./planner
import ./scheduler { show_of }
import ./sketches { Drawn, Name }
import ./storyboard
import ./storyboard_read

// Its orders are those in the planner's first test. The sixth moves the first tray at 0:03.
const text = "stack s 2\n0 s cut a\n1 s dissolve 2 b\n6 s cut c"

fn good_track() -> Track { planner.plan(storyboard_read.parse(text)).track }

fn try_out(cues: Track, take loading: List<List<PictureId>> = [[0, 2], [1]]) {
  _ = rehearse(storyboard_read.parse(text), loading, track_format.encode(cues, []))
}

test "the planner's track passes" { try_out(good_track()) }

test "a tray that would move a tick too soon is caught" {
  var cues = good_track()
  cues.orders[5].at -= 1
  expect try_out(cues) fails :refused(Refusal { at: 299, projector: 0, fault: :lamp_glowing })
}

test "a lamp that's warmed a tick too late is caught" {
  var cues = good_track()
  cues.orders[6].at += 1
  expect try_out(cues) fails :refused(Refusal { at: 600, projector: 0, fault: :lamp_cold })
}

test "a cue that's a tick late is caught" {
  var cues = good_track()
  for edit order in cues.orders[7..] { order.at += 1 }
  expect try_out(cues) fails :wrong_light(600, 0)
}

test "a track with any order missing is caught" {
  var cues = good_track()
  _ = cues.orders.remove(each(0..9))
  expect try_out(cues) fails Flaw(_)
}

test "a tray that's loaded wrongly is caught" {
  expect try_out(good_track(), [[0, 1], [1]]) fails :wrong_light(600, 0)
  expect try_out(good_track(), [[0, 2], []]) fails :wrong_light(100, 0)
}

test "a slide that nobody asked for is caught" {
  var cues = good_track()
  cues.orders.push(track.Order { at: 620, projector: 1, command: :fade(1, 1) })
  expect try_out(cues) fails :wrong_light(620, 0)
}

// The show's last tick is 640.
test "the last tick of the show is watched, and so is the last of a longer track" {
  var cues = good_track()
  cues.end = each(640, 700)
  cues.orders.push(track.Order { at: cues.end, projector: 1, command: :fade(1, 1) })
  expect try_out(cues) fails :wrong_light(at, 0) and at == cues.end
}

test "a track that ends before the last cue is caught" {
  var cues = good_track()
  cues.orders.truncate(7)
  cues.end = 599
  expect try_out(cues) fails :wrong_light(600, 0)
}

test "light before 0:00 is caught" {
  var cues = good_track()
  cues.lead_in = 31
  cues.orders[0].at = -31
  cues.orders[1].at = -1
  expect try_out(cues) fails :wrong_light(-1, 0)
}

test "the right slide on the wrong stack is caught" {
  show = show_of("stack s 1\nstack t 1\n0 s cut a\n0 t cut b")
  expect rehearse(show.board, [[0], [1]], show.track_bytes) succeeds
  expect rehearse(show.board, [[0], [0]], show.track_bytes) fails :wrong_light(0, 1)
}

test "bytes that aren't a track are caught" {
  expect rehearse(storyboard_read.parse(text), [[0, 2], [1]], []) fails :unreadable_track
}

// Its last order sends the first tray home at 0:08.40, and the track starts again at 0:09.60.
const loop_text = "{text}\n8 s cut black\n9.90 loop"

fn good_loop() -> Track {
  board = storyboard_read.parse(loop_text)
  homing.looping_track(board, planner.plan(board))
}

fn try_loop(cues: Track) {
  _ = rehearse(storyboard_read.parse(loop_text), [[0, 2], [1]], track_format.encode(cues, []))
}

test "the planner's loop passes" { try_loop(good_loop()) }

test "a track that doesn't repeat as the storyboard says is caught" {
  expect try_out(good_loop()) fails :wrong_repeat
  expect try_loop(good_track()) fails :wrong_repeat
  expect try_loop(Track { ..good_loop(), end: each(959, 961) }) fails :wrong_repeat
}

test "a tray that sets off for home a tick too soon or too late is caught" {
  var cues = good_loop()
  edit last = cues.orders[cues.orders.size - 1]
  last.at = each(839, 841)
  flaw: Flaw = if last.at == 839 {
    :refused(Refusal { at: 839, projector: 0, fault: :lamp_glowing })
  } else {
    :not_at_rest
  }

  expect try_loop(cues) fails Flaw(found) and found == flaw
}

test "a tray that stays away, or doesn't get all the way home, is caught" {
  var cues = good_loop()
  last = cues.orders.pop() else panic("there are orders")
  if each(true, false) {
    cues.orders.push(track.Order { ..last, command: :home(:forward) })
  }

  expect try_loop(cues) fails :not_at_rest
}

test "a lamp that still glows as the track starts again is caught" {
  board = storyboard_read.parse("stack s 1\n0 s cut a\n1 s cut black\n1.69 loop")
  cues = Track { ..planner.plan(board).track, end: 139, loops: true }
  expect rehearse(board, [[0]], track_format.encode(cues, [])) fails :not_at_rest
}

// Runs the bank through its next tick, `now`, and checks that no tray moves in the light.
fn run_watching_trays(edit bank: Bank, now: Int) {
  before = bank.stations
  bank.run_through(now)
  for index, station in bank.stations {
    has_moved = station.projector.slot != before[index].projector.slot
    if has_moved { expect before[index].projector.glow() == 0 }
    if has_moved or station.projector.is_moving() { expect station.projector.glow() == 0 }
  }
}

// This watches from the audience, and shares none of the rehearsal's checks.
test "whatever is planned lands on cue, and no tray moves in the light" (drawn: Drawn) {
  sketch = drawn.sketch().fitted()
  if sketch.lines.is_empty() { return }

  show = show_of(sketch.storyboard_text())
  steps = sketch.steps()
  var bank = show.bank()
  for now in 0..=show.board.end {
    run_watching_trays(edit bank, now)
    for step in steps {
      if now != step.at + step.fade - 1 { continue }
      for name in Name.all {
        picture = show.board.pictures.find(name.name)
        holders = bank.stations.filter(station => {
          station.stack == step.stack and picture is not none and station.picture() == picture
        })

        expect holders.sum(station => station.projector.level()) == 10 * step.scene.percent_of(name)
      }
    }
  }
}

// The picture that a projector throws, and how brightly.
fn beam_from(station: Station) -> (PictureId?, Int) {
  glow = station.projector.glow()
  (if glow > 0 { station.picture() } else { none }, glow)
}

type Slots = Int where 1 <= it <= 7
type Slack = Int where 0 <= it <= 2

test "every showing has the light of the show with `end`, and no tray moves in it" (
  drawn: Drawn,
  slots: Slots,
  slack: Slack,
) {
  start = "tray {slots}\n{drawn.sketch().ending_in_black().fitted(slots).storyboard_text()}"
  open = storyboard_read.parse(start)
  period = homing.soonest_loop(open, planner.plan(open)) + slack

  once = show_of("{start}{clock.format(period)} end")
  looping = show_of("{start}{clock.format(period)} loop")
  expect looping.loading == once.loading

  var bank = looping.bank()
  for showing in 0..3 {
    var expected = once.bank()
    for now in 0..period {
      run_watching_trays(edit bank, showing * period + now)
      expected.run_through(now)
      expect bank.stations.map(beam_from) == expected.stations.map(beam_from)
    }
  }
}
