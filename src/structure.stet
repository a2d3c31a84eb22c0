// Turns the commands of a code block into a program's nodes.
part structure_branches, structure_captures

import ./comparisons { Comparison }
import ./description { Tool }
import ./failures
import ./findings { Finding }
import ./grammar { keyword }
import ./listings { Listing }
import ./loops
import ./program { Branch, Function, Invocation, Loop, Program, Run, Span, Trap }
import ./shell { Command, Joint }
import ./statements { Assignment, Call, Statement }
import ./traps
import ./usage
import ./variable_names { is_name }
import ./words { Output, Word }

type Builder {
  tool: read Tool,
  program: Program,
  findings: List<Finding> = [],
  function: Text? = none,  // The one whose body comes next.
  gives_up: Bool = false,  // What `failures.gives_up` said of the last command.
  open: List<Open> = [],   // Outermost first.
  floor: Size = 0,         // So many of those are outside the substitution that's being read.
  // The indexes of the block's commands in the program, by the offsets of their first words.
  indexes: Map<Size, Size> = Map(),
}

// Something that hasn't been closed yet. If it never is, its commands are read in a row.
type Open { start: Size, form: Form }

// Only a `for` with a variable becomes a Loop.
type Form =
  | repeat(Loop?)
  | braces(is_conditional: Bool, joined_at: Size?)  // They have that place if they follow || or &&.
  | function(Text)
  | trap
  | branching(Branching)

// Returns the mistakes in syntax that affect the tool's commands.
pub fn add(edit into: Program, tool: Tool, listing: Listing) -> List<Finding> {
  var builder = Builder { tool, program: replace(edit into, Program {}) }
  builder.add_commands(listing.commands)
  into = take builder.program
  builder.findings
}

// Nothing that's opened in these commands can be closed outside them, or the other way around.
fn Builder.add_commands(edit self, commands: [Command]) {
  if commands.is_empty() { return }
  (outer_floor, gives_up, function) =
    (replace(edit @floor, @open.size), @gives_up, @function.take())
  for index in outermost(commands) { @add_command(commands[..=index]) }
  @open.truncate(@floor)
  @floor = outer_floor
  @gives_up = gives_up
  @function = function
}

// Returns the indexes of the commands that aren't in another's words.
fn outermost(commands: [Command]) -> List<Size> {
  var indexes = List<Size>(), end = commands.size
  while end > 0 {
    indexes.push(end - 1)
    end -= 1 + commands[end - 1].nested
  }

  indexes.reverse()
  indexes
}

// What's left to read of a command. `nested` has the commands in those words.
type Rest { words: [Word], nested: [Command] }

// Returns the commands that are in the first `count` words, and what follows them.
fn Rest.split(self, count: Size) -> ([Command], Rest) {
  after = @words.get(count)?.at else Int.max_value()
  size = @nested.partition_point(command => command.words[0].at < after)
  (@nested[..size], Rest { words: @words[count..], nested: @nested[size..] })
}

// Adds the last of the commands. Its keywords come before the substitutions in its other words.
fn Builder.add_command(edit self, commands: [Command]) {
  command = commands[commands.size - 1]
  for word in command.words { @program.note_defaults(word) }
  if command.dialect is :powershell { return @add_statement(command, 0, []) }

  earlier = commands[..commands.size - 1 - command.nested]
  var rest = Rest { words: command.words, nested: commands[earlier.size..commands.size - 1] }
  if command.is_default { return @add_default(command.words[0], rest.nested) }
  while not rest.words.is_empty() {
    rest = @read_keyword(rest, command.joint, earlier) else break
  }

  @add_commands(rest.nested)
  if rest.words.first() is some(word) {
    name = keyword(word)
    own = if command.closes_block { rest.words[..rest.words.size - 1] } else { rest.words }
    if name == "break" { @leave_loops(own.get(1)?.text().to_int() else 1) }
    if name is "exit" | "return" {
      // Straight after &&, a bare one passes on a success.
      follows_success = command.words.size == 1 and earlier.last()?.joint == :and_then
      if follows_success or not failures.is_failure(own, :posix) { @leave_loops(@open.size) }
    }

    @add_statement(command, command.words.size - rest.words.size, rest.nested)
    @gives_up = failures.gives_up(own, earlier)
  }

  if command.closes_block { @close_braces() }
  if command.ends_arm { @end_arm() }
}

// Reads the keyword, pattern or heading that the words begin with, if they do.
fn Builder.read_keyword(edit self, rest: Rest, joint: Joint, earlier: [Command]) -> Rest? {
  from rest

  words = rest.words
  word = words[0]
  is_in_parentheses = word.pieces is [:computed(text)] and text.starts_with("(")
  if @awaits_pattern() and keyword(word) != "esac" {
    (inside, after) = rest.split(1)
    if is_in_parentheses and inside.all(pattern => pattern.words.size == 1) {
      @read_patterns(inside.flat_map(pattern => pattern.words), is_last: true)
      return after
    } else if words.size == 1 and joint is :pipe | :pattern_end {
      @add_commands(inside)
      @read_patterns(words, is_last: joint is :pattern_end)
      return after
    }
  }

  if grammar.heading(words) is some(heading) {
    @function = heading.name
    if heading.has_brace { @open_braces() }
    return @skip(rest, heading.size)
  }

  if @function is not none and is_in_parentheses {
    @open_braces()
    after = @skip(rest, 1)
    @close_braces()
    return after
  }

  if keyword(word) != "\{" { @function = none }
  match keyword(word) {
    "for" | "select" => {
      after = @skip(rest, words.size)
      @open_loop(words)
      return after
    }
    "case" => {
      after = @skip(rest, min(3, words.size))
      @open_case(words)
      return after
    }
    "while" | "until" => @begin(:repeat(none))
    "done" => @close_loop()
    "\{" => {
      is_joined = earlier.last()?.joint is some(:or_else | :and_then)
      @open_braces(failures.is_guarded(earlier), if is_joined { word.at } else { none })
    }
    "}" => @close_braces()
    "if" => @open_if(word.at, earlier.size)
    "then" => @read_then(earlier)
    "elif" => @read_else(word.at, :condition(earlier.size))
    "else" => @read_else(word.at, :body)
    "fi" => @close_branching(is_case: false)
    "esac" => @close_branching(is_case: true)
    "time" => if words.get(1)?.head().starts_with("-") == true { return none }
    "do" | "!" => {}
    else => return none
  }

  @skip(rest, 1)
}

// Adds the commands that are in the first `count` words, and returns what follows.
fn Builder.skip(edit self, rest: Rest, count: Size) -> Rest {
  from rest

  (inside, after) = rest.split(count)
  @add_commands(inside)
  after
}

fn Builder.begin(edit self, take form: Form) {
  @open.push(Open { start: @program.nodes.size, form })
}

// Gives up on whatever is open inside the innermost form that passes the test, if there is one.
fn Builder.return_to(edit self, is_wanted: fn(Form) -> Bool) -> Bool {
  index = @open[@floor..].find_last_where(open => is_wanted(open.form)) else return false
  @open.truncate(@floor + index + 1)
  true
}

fn Builder.end(edit self, is_wanted: fn(Form) -> Bool) -> Open? {
  if @return_to(is_wanted) { @open.pop() } else { none }
}

// The nodes that have been added after this one.
fn Builder.span_after(self, node: Size) -> Span {
  Span { start: node + 1, end: @program.nodes.size }
}

fn Builder.open_loop(edit self, words: [Word]) {
  if words[0].head() != "for" or words.size < 2 { return @begin(:repeat(none)) }
  has_list = words.get(2) is some(word) and word.text() == "in"
  items = if has_list { loops.parse(words[3..]) } else { none }
  @begin(:repeat(Loop { variable: words[1].text(), items, body: Span { start: 0, end: 0 } }))
  @program.nodes.push(:ask(words[1].text()))  // This stays if the loop is never closed.
}

fn Builder.close_loop(edit self) {
  @gives_up = false
  open = @end(form => form is :repeat(_)) else return
  if open.form is :repeat(some(repeat)) {
    @program.nodes[open.start] = :repeat(Loop { ..repeat, body: @span_after(open.start) })
  }
}

fn Builder.open_braces(edit self, is_conditional: Bool = false, joined_at: Size? = none) {
  if @function.take() is some(name) {
    @program.functions.add(name)
    @begin(:function(name))
  } else {
    @begin(:braces(is_conditional, joined_at))
  }

  @program.nodes.push(:nothing)
}

fn Builder.close_braces(edit self) {
  open = @end(form => form is :braces(_, _) | :function(_)) else return
  body = @span_after(open.start)
  if open.form is :function(name) {
    @program.nodes[open.start] = :define(Function { name, body })
  } else if @gives_up and open.form is :braces(_, some(at)) {
    branch = Branch { ..branch_at(at, body.start), body, gives_up: true }
    @program.nodes[open.start] = :branch([branch])
  }

  if open.form is not :braces(false, _) { @gives_up = false }
}

// The innermost `levels` loops may end early, so they're read once.
fn Builder.leave_loops(edit self, levels: Int) {
  var count = levels
  for index in reverse @floor..@open.size {
    if count <= 0 or @open[index].form is :function(_) { return }
    if edit @open[index].form is :repeat(repeat) {
      if edit repeat is some(own) { own.items = none }
      count -= 1
    }
  }
}

// `nested` has the commands in its words from `start` on, which have been added.
fn Builder.add_statement(edit self, command: Command, start: Size, nested: [Command]) {
  rest = Rest { words: command.words[start..], nested }
  statement = statements.classify(command, @tool.name, start)
  if @call(command, start, statement) is some(call) { return @program.nodes.push(:call(call)) }
  match statement {
    :run(run) => @add_run(run, command)
    :assign(assignments) => for assignment in assignments { @add_assignment(assignment, rest) }
    :ask(names) => for name in names { @program.nodes.push(:ask(name)) }
    :unset(names) => for name in names { @program.nodes.push(:unset(name)) }
    :localize(words) => for word in words { @add_local(word, rest) }
    :shift(count) => @program.nodes.push(:shift(count))
    :trap(action, is_on_exit) => @add_trap(traps.read(action, @tool.name), is_on_exit)
    :other => {}
  }
}

// Inside a function or a loop, a command may call a function that's only defined further down.
fn Builder.call(self, command: Command, start: Size, statement: Statement) -> Call? {
  if command.dialect is :powershell or statement is :run(_) { return none }
  if @open.is_empty() and @program.functions.is_empty() { return none }
  index = try statements.function_index(command, start)
  may_be_call = @program.functions.has(command.words[index].text())
    or (statement is :other and not @open.is_empty())
  if may_be_call { statements.call(command, start, index) } else { none }
}

fn Builder.add_trap(edit self, action: traps.Action, is_on_exit: Bool) {
  if action.broken is some(finding) { @findings.push(finding) }
  start = @program.nodes.size
  @begin(:trap)
  @program.nodes.push(:nothing)
  for assignment in action.copies { @program.nodes.push(:assign(assignment)) }
  copies = @span_after(start)
  @add_commands(action.commands)
  _ = @open.pop()
  body = Span { start: copies.end, end: @program.nodes.size }
  @program.nodes[start] = :trap(Trap { copies, body, is_on_exit })
}

fn Builder.add_local(edit self, word: Word, rest: Rest) {
  if statements.assignment(word) is some(assignment) {
    @program.nodes.push(:localize(assignment.name, is_emptied: false))
    @add_assignment(assignment, rest)
  } else if is_name(word.text()) {
    @program.nodes.push(:localize(word.text(), is_emptied: true))
  }
}

fn Builder.add_run(edit self, run: statements.Run, command: Command) {
  @findings.extend(command.slips)
  var call = usage.check(@tool, run.words)
  has_variables = run.words.any(word => word.has_variables())
  @indexes[command.words[0].at] = @program.commands.size
  @program.add_command(Invocation {
    findings: replace(edit call.findings, []),
    may_fail: run.may_fail,
    words: if has_variables { copy run.words } else { [] },
    leaf_at: call.leaf_at,
    seating: replace(edit call.seating, usage.Seating {}),
    dialect: command.dialect,
    run: Run(call),
  })
}
