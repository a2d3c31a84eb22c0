// Reads `if` and `case`.
part of structure

// The last of the branches is the one that's being read.
type Branching {
  subject: Word?,  // The word after `case`.
  branches: List<Branch> = [],
  phase: Phase,
}

type Phase =
  | condition(first_command: Size)
  | patterns(List<Word>)
  | body
  | broken  // Its keywords are out of order, so it's read in a row.

// Returns the innermost `if` or `case`, having given up on whatever is open inside it.
fn Builder.branching(edit self, is_case: Bool) -> edit Branching? {
  if not @return_to(form => form is :branching(open) and (open.subject is not none) == is_case) {
    return none
  }

  if edit @open[@open.size - 1].form is :branching(branching) { branching } else { none }
}

fn Builder.open_branching(edit self, take branching: Branching) {
  @begin(:branching(branching))
  @program.nodes.push(:nothing)
}

fn branch_at(at: Size, node: Size) -> Branch {
  Branch { at, heading: Span { start: node, end: node }, body: Span { start: node, end: node } }
}

fn Builder.open_if(edit self, at: Size, first_command: Size) {
  branches: List<Branch> = [branch_at(at, @program.nodes.size + 1)]
  @open_branching(Branching { subject: none, branches, phase: :condition(first_command) })
}

// `commands` are those before the `then`.
fn Builder.read_then(edit self, commands: [Command]) {
  node = @program.nodes.size
  @gives_up = false
  edit branching = @branching(is_case: false) else return
  :condition(first) = branching.phase else {
    branching.phase = :broken
    return
  }

  edit branch = branching.branches[branching.branches.size - 1]
  branch.heading.end = node
  branch.body = Span { start: node, end: node }
  branch.condition = "if {spelling(commands[first..], branch.at)}"
  if commands[first..] is [only] {
    branch.comparison = comparisons.parse(only.words.filter(word => word.at > branch.at))
  }

  branching.phase = :body
}

// Returns what's written after the keyword at `start`, without its spacing and quotes.
fn spelling(commands: [Command], start: Size) -> Text {
  var parts = List<Text>()
  for command in commands {
    for word in command.words {
      if word.at == start and word.pieces.size > 1 { parts.push(word.text()[word.head().size..]) }
      if word.at > start { parts.push(word.text()) }
    }

    parts.push(command.redirections.words().list().join("") + command.joint.name)
  }

  parts.join(" ")
}

// Reads an `elif` or an `else`, after which the statement is in the `next` phase.
fn Builder.read_else(edit self, at: Size, take next: Phase) {
  (node, gives_up) = (@program.nodes.size, replace(edit @gives_up, false))
  edit branching = @branching(is_case: false) else return
  if not branching.end_body(node, gives_up) {
    branching.phase = :broken
    return
  }

  branching.branches.push(branch_at(at, node))
  branching.phase = next
}

// Returns false if no body was being read.
fn Branching.end_body(edit self, node: Size, gives_up: Bool) -> Bool {
  if @phase is not :body { return false }
  edit branch = @branches[@branches.size - 1]
  branch.body.end = node
  branch.gives_up = gives_up
  true
}

fn Builder.close_branching(edit self, is_case: Bool) {
  (node, gives_up) = (@program.nodes.size, replace(edit @gives_up, false))
  edit branching = @branching(is_case) else return
  is_whole = branching.end_body(node, gives_up) or branching.phase is :patterns(_)
  branches = replace(edit branching.branches, [])
  open = @open.pop() else panic("it was just found")
  if is_whole and not branches.is_empty() { @program.nodes[open.start] = :branch(branches) }
}

// `words` begins with `case`.
fn Builder.open_case(edit self, words: [Word]) {
  phase: Phase = if words.get(2)?.text() == "in" { :patterns([]) } else { :broken }
  @open_branching(Branching { subject: words.get(1) else words[0], phase })
}

fn Builder.awaits_pattern(self) -> Bool {
  @open[@floor..].last()?.form is some(:branching(branching)) and branching.phase is :patterns(_)
}

// With `is_last`, a parenthesis follows, and the body comes next.
fn Builder.read_patterns(edit self, words: [Word], is_last: Bool) {
  (node, first_node) = (@program.nodes.size, @open[@open.size - 1].start + 1)
  @gives_up = false
  edit branching = @branching(is_case: true) else panic("a pattern is awaited")
  :patterns(earlier) = branching.phase else panic("a pattern is awaited")
  patterns = earlier + words
  if not is_last or patterns.is_empty() {
    branching.phase = :patterns(patterns)
    return
  }

  var branch = branch_at(patterns[0].at, node)

  // Whatever is written between two arms, such as `...`, is taken to be part of the condition.
  branch.heading.start = branching.branches.last()?.body.end else first_node
  if not patterns.any(pattern => pattern.has_bare_mark and pattern.text() == "*") {
    subject = branching.subject else panic("a case has a word")
    branch.condition =
      "case {subject.text()} in {patterns.map(pattern => pattern.text()).join("|")}"
    branch.comparison = Comparison { subject, others: patterns }
  }

  branching.branches.push(branch)
  branching.phase = :body
}

fn Builder.end_arm(edit self) {
  (node, gives_up) = (@program.nodes.size, @gives_up)
  edit branching = @branching(is_case: true) else return
  if branching.end_body(node, gives_up) { branching.phase = :patterns([]) }
}

// The commands in a default are a branch, which is always decided.
fn Builder.add_default(edit self, word: Word, commands: [Command]) {
  start = @program.nodes.size
  @program.nodes.push(:nothing)
  @add_commands(commands)
  empty = Word { at: word.at, pieces: [] }
  @program.nodes[start] = :branch([
    Branch {
      ..branch_at(word.at, start + 1),
      body: @span_after(start),
      condition: word.text(),
      comparison: Comparison { subject: word, others: [empty], is_by_spelling: true },
    },
  ])
}
