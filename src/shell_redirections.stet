// Passes over redirections and here-documents, which aren't among a command's words.
part of shell

const redirection_bytes = ascii_set("<>&")

// `margin` is how far its end mark may be indented, if there's a limit.
type HereDocument { end_mark: Word, margin: Size? }

// As in <(date), which is a word and not a redirection.
fn Reader.is_at_process(self) -> Bool { @peek() is some('<' | '>') and @peek(1) == '(' }

fn Reader.skip_redirection(edit self, closer: Closer) -> Bool {
  if @is_at_process() { return false }
  descriptor = if @peek() == '&' { 1 } else { @rest.text.bytes.skip(0, digits) }
  if @rest.text[descriptor..].starts_with("<<") { @skip(descriptor) }
  if @eat("<<") {
    if @eat("<") {
      @skip_blanks()
      _ = @read_word(closer)
      return true
    }

    margin: Size? = if @eat("-") { none } else { @lines[@row].indent() }
    @skip_blanks()
    end_mark = @read_word(closer)

    // 1 << 2 is a shift.
    if end_mark.text().get(0) is some(first) and not first.is_digit() {
      @here_documents.push(HereDocument { end_mark, margin })
    }

    return true
  }

  if @peek(descriptor) is not some('<' | '>')
      or placeholders.bracketed_size(@rest.text[descriptor..]) > 0 {
    return false
  }

  @skip(@rest.text.bytes.skip(descriptor, redirection_bytes))
  _ = @eat("|")
  @skip_blanks()
  _ = @read_word(closer)
  true
}

fn Reader.skip_here_documents(edit self) {
  for document in replace(edit @here_documents, []) {
    end = @find_end(document) else fail @never_ends(document.end_mark.at)
    @skip_text(end + 1)
    @skip(@rest.text.size)
  }
}

fn Reader.never_ends(edit self, at: Size) -> Unclosed {
  @lacks_end_mark = true
  Unclosed { at, what: "here-document" }
}

// Returns how many lines of text come before the end mark. A shell takes an indented mark for text,
// but tutorials often indent theirs, so that's forgiven if there's no other.
fn Reader.find_end(edit self, document: HereDocument) -> Int? {
  mark = document.end_mark.text()
  later = @lines[@row + 1..]
  if not @lacks_end_mark and document.margin is some(margin) {
    end = later.find_where(line => line.text.trim() == mark and line.indent() <= margin)
    if end is not none { return end }
    @lacks_end_mark = true
  }

  later.find_where(line => line.text.trim() == mark)
}

// Goes to the start of the last of the next `count` lines.
fn Reader.skip_text(edit self, count: Int) {
  first_row = @row
  for _ in 0..count { _ = @next_line() }
  @note_text_after(first_row)
}

fn Reader.note_text_after(edit self, first_row: Size) {
  for row in first_row + 1..=@row { @text_rows.push(row) }
}

// PowerShell's here-document is a word, from @' at the end of a line to '@ at the start of one.
fn Reader.read_here_string(edit self, edit word: Word) {
  opener = @rest.trimmed()
  closer = "{opener.text[1..]}@"
  end = @lines[@row + 1..].find_where(line => line.trimmed().text.starts_with(closer))
    else fail @never_ends(opener.at)
  text = @lines[@row + 1..][..end].map(line => line.text).join("\n")
  word.pieces.push(:computed(text))
  @skip_text(end + 1)
  @skip_blanks()
  @skip(closer.size)
}
