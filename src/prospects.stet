// What the variables may have been given so far, on any path. Working out values can be slow, and
// this tells which are worth it. It's the first of templates.stet's stages.
import ./placeholders
import ./variable_names { NameMap }
import ./variables { Change }
import ./words { Piece, Word }

pub type Prospects { by_name: NameMap<Prospect> = NameMap() }

pub fn Prospects.new() -> Prospects { Prospects {} }

// Each field says that a value may be so.
pub data Prospect {
  has_options: Bool = false,        // Its first word begins with a dash.
  has_later_options: Bool = false,  // So does one after a blank.
  has_gaps: Bool = false,           // A word stands for others, as ... does.
  has_blanks: Bool = false,
  is_empty: Bool = false,
}

fn Prospect.union(self, other: Prospect) -> Prospect {
  Prospect {
    has_options: @has_options or other.has_options,
    has_later_options: @has_later_options or other.has_later_options,
    has_gaps: @has_gaps or other.has_gaps,
    has_blanks: @has_blanks or other.has_blanks,
    is_empty: @is_empty or other.is_empty,
  }
}

// A word in quotes stays one word, whatever its value.
pub fn Prospects.of_word(self, word: Word) -> Prospect {
  value = @of(word.pieces)
  if word.has_quotes { Prospect { has_options: value.has_options } } else { value }
}

fn Prospects.of(self, pieces: [Piece]) -> Prospect {
  var whole = Prospect { is_empty: true }, follows_blank = false
  for piece in pieces {
    own = @of_piece(piece)
    if own.has_options and whole.is_empty { whole.has_options = true }
    if own.has_later_options or (own.has_options and follows_blank) {
      whole.has_later_options = true
    }

    if own.has_gaps { whole.has_gaps = true }
    if own.has_blanks { whole.has_blanks = true }
    if not own.is_empty { whole.is_empty = false }
    follows_blank = if piece is :literal(text) {
      text.trim_end().size < text.size
    } else {
      own.has_blanks or (own.is_empty and follows_blank)
    }
  }

  whole
}

fn Prospects.of_piece(self, piece: Piece) -> Prospect {
  match piece {
    :literal(text) => of_literal(text)
    :variable(name) => @of_variable(name)
    :defaulted(default) => @of_variable(default.name).union(@of(default.fallback))
    :computed(_) | :input(_) | :output(_) => Prospect {}
  }
}

fn of_literal(text: Str) -> Prospect {
  blank = text.bytes.find_where(byte => byte.is_space())
  Prospect {
    has_options: text.trim_start().starts_with("-"),
    has_later_options: blank is some(at) and text[at..].words().any(word => word.starts_with("-")),
    has_gaps: placeholders.is_marked(text)
      and Word { at: 0, pieces: [:literal(text)] }.split()
        .any(field => placeholders.is_gap(field.head())),
    has_blanks: blank is not none,
    is_empty: text.is_blank(),
  }
}

fn Prospects.of_variable(self, name: Str) -> Prospect { @by_name.get(name) else Prospect {} }

pub fn Prospects.note(edit self, change: Change) {
  match change {
    :assign(assignment) => @add(assignment.name, @of(assignment.value.pieces))
    :bind(names, words) => {
      var field = Prospect {}
      for word in words { field = field.union(@of(word.pieces)) }
      if field.has_later_options { field.has_options = true }
      for index, name in names {
        if index >= words.size { field.is_empty = true }
        @add(name, field)
      }
    }
    :forget(_) | :save(_) | :restore(_, _) => {}
  }
}

fn Prospects.add(edit self, name: Str, prospect: Prospect) {
  if prospect != Prospect {} { @by_name.put(name, @of_variable(name).union(prospect)) }
}
