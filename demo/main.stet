// Puts a queue in front of a tape of letters, which has one spot that can't be read.
import sweepqueue { Dispatch, Kind, Limits, Queue, Range, RequestId }

const bad_spot = Range { start: 21, end: 22 }

type Drive {
  queue: Queue = Queue(Limits { max_size: 16, max_gap: 3 }),
  tape: List<u8> = copy "the quick brown fox jumps over the lazy dog".bytes,
  // The queue only deals in ids, so the program keeps what goes with each.
  callers: Map<RequestId, Text> = Map(),
  payloads: Map<RequestId, List<u8>> = Map(),
}

fn Drive.ask(edit self, caller: Str, kind: Kind, range: Range, patience: Duration) -> RequestId {
  Console.print("{caller} asks to {kind} {range} within {patience}")
  id = @queue.submit(kind, range, Clock.monotonic() + patience)
  @callers[id] = caller
  id
}

fn Drive.read(edit self, caller: Str, range: Range, patience: Duration = 1m) {
  _ = @ask(caller, :read, range, patience)
}

fn Drive.write(edit self, caller: Str, start: Int, text: Str) {
  id = @ask(caller, :write, Range(start, start + text.size), 1m)
  @payloads[id] = copy text.bytes
}

fn Drive.serve_read(self, dispatch: Dispatch) {
  failed = [bad_spot].filter(spot => spot.overlaps(dispatch.range))
  for reply in dispatch.scatter(@tape[dispatch.range.start..dispatch.range.end], failed) {
    match reply.outcome {
      :done(data) => Console.print("  {@callers[reply.id]} gets '{data.utf8_lossy()}'")
      :failed(ranges) => Console.print("  {@callers[reply.id]} hears that {ranges} failed")
    }
  }
}

fn Drive.serve_write(edit self, dispatch: Dispatch) {
  @tape[dispatch.range.start..dispatch.range.end].copy_from(dispatch.gather(@payloads))
  for reply in dispatch.divide() {
    Console.print("  {@callers[reply.id]}'s write is done")
    @payloads.swap_remove(reply.id)
  }
}

fn Drive.serve_all(edit self) {
  while @queue.dispatch(Clock.monotonic()) is some(dispatch) {
    Console.print("{dispatch.kind} {dispatch.range}")
    match dispatch.kind {
      :read => @serve_read(dispatch)
      :write => @serve_write(dispatch)
    }

    for part in dispatch.parts { @callers.swap_remove(part.id) }
    @queue.finish(dispatch)
  }
}

fn main() {
  var drive = Drive {}
  drive.read("Ann", Range(10, 15))
  drive.read("Bo", Range(4, 9))
  drive.read("Cy", Range(20, 25))
  drive.read("Di", Range(26, 30))
  drive.write("Ed", 40, "cat")
  drive.write("Flo", 35, "wise ")
  drive.read("Gus", Range(31, 43), patience: 0s)  // He's urgent, but still follows Ed and Flo.

  Console.print("")
  drive.serve_all()
}
