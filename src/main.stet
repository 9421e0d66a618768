// The formfill command. Only this module touches files.
import cli
import io
import system
import ./form as forms { Form }
import ./measure

// Flows a shipment into the boxes of a preprinted form.
type Command =
  | measure(form: cli.File)  // list the boxes that are drawn in a form

Command is cli.Cli

// The ways that a run can fail, each with its message.
type Failure = refused(Text) | read_failed(Text)

fn read_file(path: Path) -> Text {
  io.read_text(path) catch error { fail Failure.read_failed(error.unquoted()) }
}

fn read_form(path: Path) -> Form {
  text = read_file(path)
  forms.read(text) catch error {
    fail Failure.refused("form, line {error.line}: {error.message}")
  }
}

fn run(command: Command) {
  match command {
    :measure(form) => Console.print(measure.report(read_form(form.path())).trim_end())
  }
}

fn report(exit_code: u8, message: Str) -> u8 {
  io.report(exit_code, "formfill: {system.unquoted_line(message)}")
}

fn main() -> u8 {
  command = cli.read<Command>("formfill") catch error { return cli.report(error) }
  run(command) catch failure {
    return match failure {
      :refused(message) => report(1, message)
      :read_failed(message) => report(2, message)
    }
  }

  0
}
