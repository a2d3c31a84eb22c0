// A first reading of a script's structure. It follows pipelines, and counts the loops, ifs and
// braces that are open, to tell where a fallback or a session's entry ends. structure.stet does the
// rest.
part of shell

// `first` is the index of its first command, counting those in substitutions, and `latest` is the
// same for the command that's being read.
type Pipeline { first: Size, latest: Size, is_condition: Bool = false }

fn Reader.finish(edit self, edit command: Command, edit pipeline: Pipeline, joint: Joint = :end) {
  done = replace(edit command, Command {})
  is_pattern = joint is :pattern_end and done.words.size == 1
  if @dialect is :posix and not is_pattern { @open_blocks += grammar.blocks_opened(done.words) }
  if grammar.begins_condition(done.words) { pipeline.is_condition = true }
  if not done.words.is_empty() {
    @awaits_body = @dialect is :posix
      and grammar.heading(done.words) is some(found)
      and found.size == done.words.size
      and not found.has_brace
    closes_block = @add_to_fallback(done.words)
    nested: Size = if @dialect is :posix { @commands.size - pipeline.latest } else { 0 }
    @commands.push(Command { ..done, dialect: @dialect, nested, closes_block, joint })
  }

  if joint is :arm_end and edit @commands.last() is some(last) { last.ends_arm = true }
  pipeline.latest = @commands.size
  if joint is :pipe { return }

  if pipeline.is_condition { failures.excuse(edit @commands[pipeline.first..]) }
  if joint is :or_else {
    @fallbacks.begin(edit @commands, pipeline.first, @open_blocks)
  }

  pipeline = Pipeline {
    first: @commands.size,
    latest: @commands.size,
    is_condition: pipeline.is_condition and joint.needs_more(),
  }
}

// Returns whether the last word closes the fallback's braces. zsh needs no ; before that.
fn Reader.add_to_fallback(edit self, words: [Word]) -> Bool {
  depth = @fallbacks.depth(@open_blocks) else return false
  is_closed = depth > 0 and not words[0].closes_braces() and words[words.size - 1].closes_braces()
  if not words[0].closes_braces() {
    if is_closed { @open_blocks -= 1 }
    own_words = if is_closed { words[..words.size - 1] } else { words }
    @fallbacks.note_command(own_words, @dialect, depth)
  }

  @fallbacks.end(edit @commands, @open_blocks)
  is_closed
}

// In PowerShell, every brace but a table's @{ separates commands.
fn Reader.is_separating_brace(self, word: Word) -> Bool {
  if @dialect is not :powershell { return false }
  word.closes_braces() or (word.opens_braces() and not word.text().ends_with("@\{"))
}

fn Reader.count_brace(edit self, word: Word) {
  if @dialect is not :powershell { return }
  if word.opens_braces() { @open_blocks += 1 }
  if word.closes_braces() {
    @open_blocks -= 1
    @fallbacks.end(edit @commands, @open_blocks)
  }
}

fn Reader.is_in_block(self) -> Bool {
  @open_blocks > 0
    or (@awaits_body and @lines.get(@row + 1)?.trimmed().text.get(0) is some('{' | '('))
}
