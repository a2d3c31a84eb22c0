// doccheck --tool FILE TUTORIAL...
//
// This is the only module that reads or prints anything.
import cli
import io
import system
import ./checker
import ./description { Tool }
import ./report

// Whatever a tutorial says, nothing is run, sent or changed.
claim never uses programs
claim never uses network
claim never uses files except [files.read]

// Checks the commands in Markdown tutorials against a description of the tool that they use.
// Exits with 1 if there are findings, and with 2 if something couldn't be checked.
data Options {
  tool: cli.File,        // the tool's description, in JSON
  tutorials: Tutorials,  // a Markdown file, or a folder to search for them
}

type Tutorials = List<cli.File> where it.size > 0

Options is cli.Cli { tool as "-t --tool", tutorials as "TUTORIAL" }

const extensions = [".md", ".mdx", ".markdown"]

const closed_pipe_code: u8 = 141  // What a shell shows for any program that `| head` cuts off.

type Session {
  tool: Tool,
  tutorial_count: Size = 0,
  command_count: Size = 0,
  finding_count: Size = 0,
  has_failed: Bool = false,
}

fn complain(message: Str) -> u8 { io.report(2, "doccheck: {system.unquoted_line(message)}") }

// One file that can't be read shouldn't hide the findings in the others.
fn Session.skip(edit self, message: Str) {
  _ = complain(message)
  @has_failed = true
}

fn Session.check_file(edit self, path: Path, name: Str) {
  text = io.read_text(path) catch e { return @skip("{name}: {e.reason}") }
  source = text.trim_prefix("\u{FEFF}")
  outcome = checker.check(@tool, source)
  @tutorial_count += 1
  @command_count += outcome.command_count
  @finding_count += outcome.findings.size
  io.write_stdout(report.format(name, source, outcome.findings))
  for notice in report.notices(name, source, outcome.unchecked) { io.print_error(notice) }
}

fn is_searched(folder: Str) -> Bool {
  folder.split('/').all(name => not name.starts_with(".") and name != "node_modules")
}

fn Session.check_folder(edit self, path: Path, name: Str) {
  prefix = name.trim_end_chars("/")
  entries = io.walk(
    path,
    enter: is_searched,
    on_failure: (below, e) => @skip("{prefix}/{below}: {e.reason}"),
  ) catch e {
    return @skip("{name}: {e.reason}")
  }

  tutorials = entries.filter(entry => {
    entry.stat.kind is :file | :link
      and extensions.any(extension => entry.name.ends_with_no_case_ascii(extension))
  })

  if tutorials.is_empty() { @skip("{name}: there are no Markdown files in it") }
  for entry in tutorials { @check_file(entry.path, "{prefix}/{entry.name}") }
}

fn Session.check(edit self, given: cli.File) {
  stat = io.stat(given.path()) catch e { return @skip("{given.text()}: {e.reason}") }
  if stat?.kind == :folder {
    @check_folder(given.path(), given.text())
  } else {
    @check_file(given.path(), given.text())
  }
}

fn Session.summary(self) -> Text {
  findings = @finding_count.with_noun("finding", "findings")
  commands = @command_count.with_noun("command", "commands")
  "{findings}; checked {commands} in {@tutorial_count.with_noun("tutorial", "tutorials")}"
}

fn main() -> u8 {
  options = cli.read<Options>("doccheck") catch e { return cli.report(e) }
  tool = description.parse(io.read(options.tool.path())) catch e {
    return match e {
      io.Error(error) => complain("{options.tool.text()}: {error.reason}")
      description.Invalid(invalid) => complain("{options.tool.text()}: {invalid.message}")
    }
  }

  var session = Session { tool }
  for given in options.tutorials {
    session.check(given) catch e {
      return if e.reason is :closed {
        closed_pipe_code
      } else {
        complain("the report is incomplete: {e.reason}")
      }
    }
  }

  io.print_error(session.summary())
  if session.has_failed { 2 } else if session.finding_count > 0 { 1 } else { 0 }
}
