// How the generators and the models tell each other where a label's words are.

// Some of a label's bytes.
pub data Span { start: Int, end: Int }

// A label, and its words in order.
pub data Worded { text: Text = "", words: List<Span> = [] }

pub fn Worded.add_word(edit self, word: Str) {
  @words.push(Span { start: @text.size, end: @text.size + word.size })
  @text.add(word)
}

pub fn Worded.starts(self) -> List<Int> { @words.map(word => word.start) }
pub fn Worded.ends(self) -> List<Int> { @words.map(word => word.end) }
