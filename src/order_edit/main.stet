// A small command that drives the library from a JSON file.
import cli
import io
import json { Json }
import revisions { EditRequest, Revision }
import system
import revisions/edits { Kind }
import revisions/orders { Order }
import revisions/rates { Rates }
import revisions/settling { Answer }
import revisions/wording

// Decides the edits to a confirmed order, and plans the payments for them.
type Command =
  | options(file: cli.FileOrDash)  // list the kinds of edit that each parcel still allows
  | plan(file: cli.FileOrDash)  // print the verdicts, payment steps, revised order and fallback
  | confirmation(file: cli.FileOrDash)  // print the revised confirmation as text
  | next(file: cli.FileOrDash, answers: List<Answer>)  // say what to do after these answers

Command is cli.Cli

data Input is Json { order: Order, rates: Rates, request: EditRequest }

fn read_input(file: cli.FileOrDash) -> Input {
  json.decode_strict<Input>(io.reader_or_stdin(file.path()).read_all())
}

fn revision_of(file: cli.FileOrDash) -> Revision {
  input = read_input(file)
  revisions.revise(input.order, input.request, input.rates)
}

fn options_of(order: Order) -> Map<Text, List<Kind>> {
  Map.of_pairs(order.parcels.map((id, parcel) => (id, edits.possible(parcel))))
}

fn as_json<T: Json>(value: T) -> Text { json.pretty(json.encode(value)) + "\n" }

fn output_of(command: Command) -> Text {
  match command {
    :options(file) => as_json(options_of(read_input(file).order))
    :plan(file) => as_json(revision_of(file))
    :confirmation(file) => wording.confirmation(revision_of(file).revised)
    :next(file, answers) => as_json(settling.next(revision_of(file), answers))
  }
}

fn report(exit_code: u8, message: Str) -> u8 {
  io.report(exit_code, "order-edit: {system.unquoted_line(message)}")
}

fn main() -> u8 {
  command = cli.read<Command>("order-edit") catch e { return cli.report(e) }
  output = output_of(command) catch e {
    return report(if e is io.Error(_) { 2 } else { 1 }, "{e}")
  }

  io.write_stdout(output) catch e { return report(3, "the output is incomplete: {e}") }
  0
}
