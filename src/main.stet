// The formfill command.
import cli
import io
import system
import ./fill
import ./form as forms { Form }
import ./measure
import ./output
import ./shift as shifts { Shift }
import ./shipment as shipments

// Flows a shipment into the boxes of a preprinted form.
type Command =
  | measure(form: cli.File)  // list the boxes that are drawn in a form
  | fill(form: cli.File, shipment: cli.File, FillOptions)  // write a shipment's preview and print

type Distance = Int where 0 <= it <= shifts.max_distance

// A list has each use of its option, so that a wrong N is refused even if a later one replaces it.
data FillOptions {
  out: cli.File,          // the folder for preview.txt and print.txt
  left: List<Distance>,   // move the print N columns left
  right: List<Distance>,  // or else N columns right
  up: List<Distance>,     // move the print N rows up
  down: List<Distance>,   // or else N rows down
}
  where left.is_empty() or right.is_empty(), "--left can't be used with --right",
    up.is_empty() or down.is_empty(), "--up can't be used with --down"

fn last_given(distances: [Distance]) -> Distance { distances.last() else 0 }

fn FillOptions.shift(self) -> Shift {
  Shift { right: last_given(@right) - last_given(@left), down: last_given(@down) - last_given(@up) }
}

Command is cli.Cli

FillOptions is cli.Cli {
  out as "-o --out FOLDER",
  left as "--left N",
  right as "--right N",
  up as "--up N",
  down as "--down N"
}

// The ways that a run can fail, with their messages.
type Failure = refused(Text) | read_failed(Text) | write_failed(Text) | pipe_closed

fn read_input(path: Path) -> Text {
  io.read_text(path) catch error { fail Failure.read_failed(error.unquoted()) }
}

fn print_line(text: Str) {
  io.write_stdout("{text}\n") catch error {
    if error.reason is :closed { fail Failure.pipe_closed }
    fail Failure.write_failed(error.unquoted())
  }
}

fn read_form(path: Path) -> Form {
  text = read_input(path)
  forms.read(text) catch error {
    fail Failure.refused("form, line {error.line}: {error.message}")
  }
}

fn fill_form(form_path: Path, shipment_path: Path, folder: Path, shift: Shift) {
  form = read_form(form_path)
  text = read_input(shipment_path)
  pages = fill.pages(form, shipments.read(text, form), shift) catch refusal {
    fail Failure.refused("{refusal.place}: {refusal.problem}")
  }

  {
    links = output.find_links(folder)
    if not links.is_empty() {
      fail Failure.write_failed("a symbolic link can't be an output: {links.join(", ")}")
    }

    if output.would_replace(folder, form_path) or output.would_replace(folder, shipment_path) {
      fail Failure.write_failed("the output would replace an input, so choose another folder")
    }

    output.save(folder, pages)
  } catch io.Error(error) {
    fail Failure.write_failed(error.unquoted())
  }

  sheets = (pages.size - 1).with_noun("continuation sheet", "continuation sheets")
  print_line("Filled the first page and {sheets}.")
}

fn run(command: Command) {
  match command {
    :measure(form) => print_line(measure.report(read_form(form.path())).trim_end())
    :fill(form, shipment, options) =>
      fill_form(form.path(), shipment.path(), options.out.path(), options.shift())
  }
}

fn report(exit_code: u8, message: Str) -> u8 {
  io.report(exit_code, "formfill: {system.unquoted_line(message)}")
}

fn main() -> u8 {
  command = cli.read<Command>("formfill") catch error { return cli.report(error) }
  run(command) catch failure {
    return match failure {
      :refused(message) => report(1, message)
      :read_failed(message) => report(2, message)
      :write_failed(message) => report(3, message)
      :pipe_closed => 141  // Other commands end as quietly after `| head`.
    }
  }

  0
}
