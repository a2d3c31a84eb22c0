import cli
import io
import system
import ./description

// Checks the commands in Markdown tutorials against a description of the tool that they use.
data Options {
  tool: cli.File,  // the tool's description, in JSON
}

Options is cli.Cli { tool as "-t --tool" }

fn complain(message: Str) -> u8 { io.report(2, "doccheck: {system.unquoted_line(message)}") }

fn main() -> u8 {
  options = cli.read<Options>("doccheck") catch e { return cli.report(e) }
  _ = description.parse(io.read(options.tool.path())) catch e {
    return match e {
      io.Error(error) => complain(error.unquoted())
      description.Invalid(invalid) => complain("{options.tool.text()}: {invalid.message}")
    }
  }

  0
}
