// Reads the commands in a trap's quotes. Their text is put together from the word's pieces, so
// this is the one stage whose offsets have to be mapped back to the tutorial's.
import ./findings { Finding }
import ./lines { lines_of }
import ./listings
import ./masks
import ./shell { Command }
import ./statements { Assignment }
import ./variable_names
import ./words { Default, Piece, Place, Word }

// A shell fills in the variables in double quotes when the trap is set. So `copies` set their
// values aside, and the commands use those.
pub data Action { copies: List<Assignment>, commands: List<Command>, broken: Finding? }

type Source {
  pieces: List<Piece> = [],
  places: List<(Size, Size)> = [],  // Offsets in the text, and the same ones in the tutorial.
}

pub fn read(word: Word, tool: Str) -> Action {
  var text = "", starts = List<Size>(), source = Source {}, copies = List<Assignment>()
  for index, piece in word.pieces {
    starts.push(text.size)
    text.add(if piece is :literal(own) { copy own } else { masks.for_piece(index) })
    if piece.is_variable() {
      name = variable_names.hidden(piece.text()[1..], tag: "{word.at}")
      copies.push(Assignment { name, value: Word { at: word.at, pieces: [piece] } })
      source.pieces.push(:variable(name))
    } else {
      source.pieces.push(piece)
    }
  }

  starts.push(text.size)
  places = word.places?.value else []
  source.places =
    [(0, word.at)] + places.map(place => (starts[place.piece] + place.offset, place.at))
  lines = lines_of(text)
  script = shell.read_script(lines)
  broken: Finding? = if script.broken is some(found)
      and lines[found.unread..].any(line => listings.mentions(line.text, tool)) {
    source.finding(found.finding)
  } else {
    none
  }

  Action { copies, commands: script.commands.map(command => source.command(command)), broken }
}

fn Source.offset(self, in_text: Size) -> Size {
  (start, at) = @places[@places.partition_point(((start, _)) => start <= in_text) - 1]
  at + (in_text - start)
}

fn Source.finding(self, finding: Finding) -> Finding {
  Finding { ..finding, at: @offset(finding.at) }
}

fn Source.command(self, command: Command) -> Command {
  Command {
    ..command,
    words: command.words.map(word => @word(word)),
    slips: command.slips.map(slip => @finding(slip)),
  }
}

fn Source.word(self, word: Word) -> Word {
  // A trap that a trap sets never runs. Its text has to keep its size, so the masks become unknown
  // variables.
  if word.places is some(places) {
    return Word {
      ..word,
      at: @offset(word.at),
      pieces: word.pieces.map(piece => if piece is :literal(text) {
        :literal(masks.as_variables(text))
      } else {
        piece
      }),
      places: Box.of(places.map(place => Place { ..place, at: @offset(place.at) })),
    }
  }

  is_filled = word.pieces.any(piece => piece is :literal(text) and masks.are_in(text))
  Word {
    ..word,
    at: @offset(word.at),
    pieces: @filled(word.pieces),
    has_bare_expansion: word.has_bare_expansion or (is_filled and not word.starts_quoted),
  }
}

// Puts the trap's own pieces back.
fn Source.filled(self, pieces: [Piece]) -> List<Piece> {
  pieces.flat_map(piece => match piece {
    :literal(text) => masks.unmasked(text, @pieces)
    :computed(text) => [Piece.computed(@shown(text))]
    :defaulted(default) => [
      Piece.defaulted(Frozen.of(Default {
        name: default.name,
        fallback: @filled(default.fallback),
        written: @shown(default.written),
      })),
    ]
    :variable(_) | :input(_) | :output(_) => [piece]
  })
}

fn Source.shown(self, text: Str) -> Text {
  masks.unmasked(text, @pieces).map(piece => piece.text()).join("")
}
