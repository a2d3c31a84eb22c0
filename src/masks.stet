// Lets a word go through code that only reads text, and come back with its pieces. A piece that
// mustn't be read as it's spelled is replaced by a mask: its index between two zero bytes.
import ./words { Piece, Word }

// No shell or list gives it a meaning.
const edge: u8 = 0

pub fn for_piece(index: Int) -> Text { "{Char(edge)}{index}{Char(edge)}" }

pub fn are_in(text: Str) -> Bool { text.has(edge) }

// Returns the pieces of some masked text, with those of the `originals` put back.
pub fn unmasked(text: Str, originals: [Piece]) -> List<Piece> {
  var word = Word { at: 0, pieces: [] }
  for index, part in text.split(edge) {
    if index % 2 == 1 and originals.get(part.to_int() else -1) is some(piece) {
      word.push(piece)
    } else if not part.is_empty() {
      word.push(:literal(part))
    }
  }

  word.pieces
}

// Turns each mask into shell variables that take up as many bytes.
pub fn as_variables(text: Str) -> Text { text.replace("{Char(edge)}", "$") }
