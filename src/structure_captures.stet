// Finds the assignments whose whole value is one step's output. Whether that's an id can differ
// from one reader or run to the next, and is left to the checker.
part of structure

fn Builder.add_assignment(edit self, assignment: Assignment, rest: Rest) {
  command = @printer_of(assignment.value, rest) else return @program.nodes.push(:assign(assignment))
  @program.commands[command].is_captured = true
  output = Output { written: assignment.value.text(), command }
  @program.nodes.push(:assign(assignment.with_output(output)))
}

// If the value is one substitution of a pipeline that runs the tool once, returns that command.
fn Builder.printer_of(self, value: Word, rest: Rest) -> Size? {
  [:computed(written)] = value.pieces else return none
  if not (written.starts_with("$(") or written.starts_with("`")) { return none }
  (_, own) = rest.split(rest.words.partition_point(word => word.at < value.at))
  (inside, _) = own.split(1)

  // A fallback that prints nothing leaves the output as it is.
  stages = outermost(inside)
  has_silent_fallback = stages.last_items(2) is [before, last]
    and inside[before].joint is :or_else
    and keyword(inside[last].words[0]) is "true" | ":" | "exit" | "return"
  piped = stages[..max(stages.size - (if has_silent_fallback { 2 } else { 1 }), 0)]
  if piped.any(index => inside[index].joint is not :pipe) { return none }

  [only] = stages.filter_map(index => @indexes.get(inside[index].words[0].at)) else return none
  only
}
