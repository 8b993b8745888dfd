// A cue track as the bytes of cues.bin, which TRACK-FORMAT.md describes. The orders become words,
// repeats are folded out of those, and what's left is written as varints.
import leb128
import ./clock { Span }
import ./storyboard { Animation }
import ./track { Track }
import ./track_format/repeats { far_repeat_word, fold_repeats, unfold_repeats }
import ./track_format/rounds { RoundFinder }
import ./track_format/words { Form, from_words, to_words }

// The animations, in order of time, only say where to look for far repeats. A track has none
// unless they make it shorter, since earlier players can't read them.
pub fn encode(track: Track, animations: [Animation]) -> List<u8> {
  form: Form = if track.loops { :looping } else { :once }
  words = to_words(form, track)
  folded = fold_repeats(form, words, RoundFinder(form, track.lead_in, words, animations))
  bytes = to_bytes(form, track.lead_in, folded)
  if not folded.has(far_repeat_word) { return bytes }

  near_only = to_bytes(form, track.lead_in, fold_repeats(form, words))
  if bytes.size < near_only.size { bytes } else { near_only }
}

fn to_bytes(form: Form, lead_in: Span, words: [Size]) -> List<u8> {
  var bytes = copy form.signature.bytes
  leb128.put(edit bytes, u64(lead_in))
  for word in words { leb128.put(edit bytes, u64(word)) }
  bytes
}

// Returns none if the bytes aren't a cue track.
pub fn decode(bytes: [u8]) -> Track? {
  claim if result is some(track) { track.is_in_order() }

  form = try Form.all.first_where(each => bytes.starts_with(each.signature))
  body = bytes[form.signature.size..]
  var at = 0, words = List<Size>()
  lead_in = try Span.of(try leb128.read(body, edit at))
  while at < body.size { words.push(try Size.of(try leb128.read(body, edit at))) }
  from_words(form, lead_in, try unfold_repeats(form, words))
}
