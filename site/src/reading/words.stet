// A row as a list of words, from which a reader takes out the parts that it knows.
import unicode

pub data Word { text: Text, cell: Int }

pub fn split(cells: [Text]) -> List<Word> {
  var words = List<Word>()
  for cell, content in cells {
    for word in content.words() {
      text = word.trim_suffix(",")
      if not text.is_empty() { words.push(Word { text, cell }) }
    }
  }

  words
}

// The word at a position in lower case, or nothing if there's none there.
pub fn lower_at(words: [Word], at: Int) -> Text { words.get(at)?.text.lower_ascii() else "" }

// Puts the words of each cell together again.
pub fn cells(words: [Word]) -> List<Text> {
  words.chunks_by(it => it.cell).map(cell => cell.map(it => it.text).join(" "))
}

const punctuation = ascii_set_where(c => not (c is 'a'..='z' | '0'..='9'))

// Whether the text has one of these words or phrases, whatever its case and punctuation.
pub fn mentions(text: Str, phrases: [Str]) -> Bool {
  spaced = " {simplified(text)} "
  phrases.any(phrase => spaced.contains(" {phrase} "))
}

// Lower-case words with one space between them, so "No-Show " is "no show".
pub fn simplified(text: Str) -> Text {
  lower = text.lower_ascii()
  lower.split_in(punctuation).filter(it => not it.is_empty()).map(it => Text(it)).join(" ")
}

// Whether a word is only a bullet, a rule or the like.
pub fn is_mark(word: Str) -> Bool {
  word.chars.all(it => not (it.is_digit() or unicode.is_letter(it)))
}

// A text's words in any alphabet, in lower case and without its figures.
pub fn spelled(text: Str) -> List<Text> {
  lower = text.lower_ascii().replace("'s", "").replace("’s", "")
  all = unicode.split_where(lower, it => not (it.is_digit() or unicode.is_letter(it)))
  all.filter(it => not it.is_empty() and not it[0].is_digit()).map(it => Text(it))
}

expect spelled("Zoë's 2nd cut: £65") == ["zoë", "cut"]
expect mentions("Gift-Card #12", ["gift card"]) and not mentions("Cashmere", ["cash"])
