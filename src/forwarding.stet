// A station's command, which forwards the receptions on its standard input as they arrive.
import io
import ./ballot_boxes { BroadcastNumber }
import ./bulletins { BulletinId }
import ./client { Client }
import ./commands
import ./lines
import ./messages { Outcome, Request }

const max_batch_size = 1_024

// Prints what came of the receptions. One bad line mustn't lose the rest of a live broadcast, so
// it's reported and skipped, and then the result is false.
pub fn forward(server: Client, id: BulletinId, broadcast: BroadcastNumber) -> Bool {
  var input = io.stdin(), line_number = 0, outcomes = Map<Outcome, Int>(), skipped = 0
  while next_batch(edit input) is some(batch) {
    var requests = List<Request>(), line_numbers = List<Int>()
    for line in batch {
      line_number += 1
      if line.trim().is_empty() { continue }
      (number, signal) = lines.parse_reception(line) else {
        Log.line("line {line_number}: it isn't BLOCK FRAME CONFIDENCE")
        skipped += 1
        continue
      }

      requests.push(:forward((id, number), broadcast, signal))
      line_numbers.push(line_number)
    }

    // A station may start listening before the announcement, so this waits for its first reception.
    if outcomes.is_empty() and not requests.is_empty() { commands.check_announced(server, id) }

    for index, reply in server.ask_all(requests) {
      match reply {
        :received(outcome) => outcomes.increment(outcome)
        :refused(refusal) if refusal is :no_such_block | :wrong_size => {
          Log.line("line {line_numbers[index]}: {refusal.message}")
          skipped += 1
        }
        else => fail client.unexpected(reply)
      }
    }
  }

  Console.print(summary(outcomes))
  skipped == 0
}

// Waits for one line, and adds those that have already arrived behind it.
fn next_batch(edit input: io.Reader) -> List<List<u8>>? {
  var batch: List<List<u8>> = [try input.read_line()]
  while batch.size < max_batch_size and input.buffered().has('\n') {
    batch.push(input.read_line() else panic("a line is buffered"))
  }

  batch
}

fn summary(outcomes: Map<Outcome, Int>) -> Text {
  parts = Outcome.all.filter_map(outcome => outcomes.get(outcome).map(n => "{n} {outcome.name}"))
  if parts.is_empty() { "nothing forwarded" } else { parts.join(", ") }
}
