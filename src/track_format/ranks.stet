// Names projectors by how lately they had an order, so that the rounds of an animation look alike
// even when the projectors have traded places.
import ./words { Form }

// The projectors that have had orders, the latest first. A projector's rank is its place here. One
// that has had none comes after all of those, by its number.
pub type Ranks { form: Form, latest: List<Size> = [] }

pub fn Ranks.new(form: Form) -> Ranks { Ranks { form } }

// Returns the word with its projector's rank in place of its number, and notes the order.
pub fn Ranks.note(edit self, word: Size) -> Size {
  (opcode, projector) = @form.split_word(word)
  if not opcode.is_order() { return word }

  place = @latest.find(projector)
  rank = place else @latest.size + projector
  if place is some(index) { _ = @latest.remove(index) }
  @latest.insert(0, projector)
  @form.word_of(opcode, rank)
}

// Returns the word with the number of the projector that now has its rank.
pub fn Ranks.numbered(self, ranked_word: Size) -> Size {
  (opcode, rank) = @form.split_word(ranked_word)
  if not opcode.is_order() { return ranked_word }

  @form.word_of(opcode, @latest.get(rank) else rank - @latest.size)
}

// Returns a whole track's words, with each projector's rank in place of its number.
pub fn by_rank(form: Form, words: [Size]) -> List<Size> {
  var ranks = Ranks(form), ranked_words = List<Size>()
  for word in words { ranked_words.push(ranks.note(word)) }
  ranked_words
}
