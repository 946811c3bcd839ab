// Helpers that several modules' tests share.
import ./names { Name }
import ./statements
import ./stories { Story }

// Makes a story from sentences that are separated by semicolons.
pub fn story(name: Name, sentences: Str, writer: Str = "ann") -> Story {
  var made = Story { writer }
  for sentence in statements.parse_all(sentences, name) { _ = made.add(sentence) }

  made
}
