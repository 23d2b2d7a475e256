// Handles one connection: it runs each line that arrives, and sends what's in the guest's outbox.
import addr { Addr }
import net
import rate_limit { Bucket, BucketLimit }
import shared_state
import tasks
import server/listener
import server/slots
import ./command
import ./mail { GuestId }
import ./waterfront { Shared }

const max_line_size = 256

// Faster lines are delayed, so that one connection can't keep the server busy.
const line_rate = BucketLimit { n: 10, per: 1s, burst: 50 }

// The system would buffer minutes of news for a slow reader, and her prompts would wait behind it.
// So a guest is lagging once it has held more than this for a while.
const max_unacked_size = 1 << 10
const lag_time = 500ms

// A guest with no stall may be reading the rules, so has longer than a program would need.
pub const options: listener.Options = listener.Options {
  idle_timeout: 15m,
  read_timeout: 3m,
  write_timeout: 7m,  // A client's system may report nothing until it has read 360 KB.
  shutdown_timeout: 4s,
  files_per_connection: 0,
  memory_per_connection: 2 * waterfront.max_outbox_size,
  limits: tasks.Limits { cpu: :per_slice(10s), memory: 4 << 20 },
}

// However the connection ends, even in a panic, its Visit is dropped, and that runs the cleanup.
unique type Visit { guest: GuestId } cleanup disconnect(guest)

fn disconnect(guest: GuestId) {
  shared_state.change(Shared, (state, tx) => state.disconnect(edit tx, guest))
}

pub fn handle_connection(edit connection: listener.Connection) {
  address = connection.address()  // It can't be had once the connection has closed.
  visit = Visit { guest: shared_state.change(Shared, (state, _) => state.arrive(address)) }
  var allowance = Bucket.full(line_rate, Clock.monotonic())
  var backed_up_since: MonotonicTime? = none
  loop {
    now = Clock.monotonic()
    backed_up_since = if is_backed_up(connection.socket) { backed_up_since else now } else { none }
    is_lagging = backed_up_since is some(since) and now - since >= lag_time
    outbox = shared_state.change(Shared, (state, _) => state.take_outbox(visit.guest, is_lagging))
    connection.send(outbox.text)
    if outbox.is_last { return }

    // A cook may wait any time for friends or for their turn. TCP keepalive drops a dead one.
    is_seated = shared_state.read(Shared, state => state.is_seated(visit.guest))
    connection.idle_timeout = if is_seated { forever } else { options.idle_timeout }
    connection.mark_idle()  // A shutdown doesn't wait for a connection that is between commands.
    line = next_line(edit connection, visit.guest, is_lagging) else continue

    connection.flush()
    while allowance.try_take(line_rate, Clock.monotonic()) is :wait(delay) {
      if tasks.sleep(delay) is not :woke { return }
    }

    if not run_in_turn(address, visit.guest, line.utf8_lossy()) { return }
  }
}

fn is_backed_up(socket: net.ConnId) -> Bool { Net.unacked_bytes(socket) > max_unacked_size }

// Returns none if there's something to send first, or if a guest who was lagging has caught up.
fn next_line(edit connection: listener.Connection, guest: GuestId, is_lagging: Bool) -> List<u8>? {
  (doorbell, socket) = (waterfront.doorbell(guest), connection.socket)
  if not is_lagging {
    return connection.read_line_or(max_line_size, doorbell, () => has_output(guest))
  }

  // The system doesn't say when it has drained, so this looks every second.
  tasks.cancel_when(
    () => connection.read_line_or(
      max_line_size,
      doorbell,
      () => has_output(guest) or not is_backed_up(socket),
    ),
    () => while tasks.sleep(1s) is :woke { doorbell.wake_all() },
  )
}

fn has_output(guest: GuestId) -> Bool {
  shared_state.read(Shared, state => state.has_output(guest))
}

// An address's lines run one at a time, and all other tasks get a turn between two of them. So its
// thousands of connections hold up the clock no more than one would. Returns false if canceled.
fn run_in_turn(address: Addr?, guest: GuestId, line: Str) -> Bool {
  key = if address is some(known) { "{known}" } else { "" }
  pause = slots.run_when_free(key, () => 1, forever, () => {
    run_line(guest, line)
    tasks.sleep(0s)
  })

  pause == :woke
}

// People mistype, so a line that isn't a command is refused and doesn't end the connection.
fn run_line(guest: GuestId, line: Str) {
  if line.is_blank() { return }
  {
    typed = command.parse(line)

    // This is a change of its own, so that it stands even if the command is then refused.
    shared_state.change(Shared, (state, tx) => state.call_time_if_late(edit tx, guest, typed))
    shared_state.change(Shared, (state, tx) => state.run(edit tx, guest, typed))
  } catch refusal {
    shared_state.change(Shared, (state, tx) => state.refuse(edit tx, guest, refusal))
  }
}

// The listener calls this whenever a connection ends, unless handle_connection returned normally.
pub fn send_goodbye(socket: net.Conn, reason: listener.EndReason) {
  match reason {
    :full => _ = Net.write(socket, "The waterfront is full. Try again later.\n")
    :draining => _ = Net.write(socket, "The waterfront is closing. Kwaheri!\n")
    :idle => _ = Net.write(socket, "You've been quiet for too long. Kwaheri!\n")
    :too_long => _ = Net.write(socket, "That line is too long. Kwaheri!\n")
    :stopped(_) | :closed | :aborted => {}
  }
}
