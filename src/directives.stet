// Comments in which a writer tells the checker what the commands don't show, such as
// <!-- doccheck: creates vm web in group demo --> in a tab that has the reader click through a form.
import ./description { Action, Parameter, Tool }
import ./lines { Line }
import ./shell
import ./usage { Value }

pub type Directive =
  | skip               // The next code block isn't read.
  | step(List<Value>)  // It's followed as a command with these values would be.
  | invalid(Text)

const prefix = "doccheck:"
const forms = "write skip, or creates, uses, deletes, assumes or keeps and then KIND NAME"

// Returns none for an ordinary comment.
pub fn parse(comment: Line, tool: Tool) -> Directive? {
  if not comment.text.starts_with(prefix) { return none }
  script = shell.read_first([comment.after(prefix.size)])
  [command] = script.commands else return :invalid(forms)
  words = command.words
  verb = words[0].text()
  if verb == "skip" and words.size == 1 { return :skip }

  // The words come in threes: VERB KIND NAME, and then `in KIND NAME` for each container.
  action = Action.from_name(verb) else return :invalid(forms)
  if words.size % 3 != 0 { return :invalid(forms) }
  var values = List<Value>()
  for at in 0..words.size by 3 {
    kind = words[at + 1].text()
    if not tool.resources.has(kind) { return :invalid("{kind} isn't among the resources") }
    if at > 0 and words[at].text() != "in" { return :invalid(forms) }
    if at > 0 and not tool.containers_of(words[1].text()).has(kind) {
      return :invalid("{words[1].text()} isn't inside {kind}")
    }

    own_action = if at == 0 or action is :assumes | :keeps { action } else { Action.uses }
    values.push(Value {
      parameter: Parameter { name: kind, resource: kind, action: own_action },
      word: words[at + 2],
    })
  }

  :step(values)
}
