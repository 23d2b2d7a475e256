// Handles one connection: it runs each line that arrives, and sends what's in the guest's outbox.
import addr { Addr }
import net
import rate_limit { Bucket, BucketLimit }
import shared_state
import tasks
import server/listener
import server/slots
import ./command
import ./mail { GuestId }
import ./waterfront { LinkGauge, Shared }

const max_line_size = 256

// Faster lines are delayed, so that one connection can't keep the server busy.
const line_rate = BucketLimit { n: 10, per: 1s, burst: 50 }

// A guest with no stall may be reading the rules, so has longer than a program would need.
pub const options: listener.Options = listener.Options {
  idle_timeout: 15m,
  read_timeout: 3m,
  write_timeout: 7m,  // A client's system may report nothing until it has read 360 KB.
  shutdown_timeout: 4s,
  files_per_connection: 0,
  memory_per_connection: 2 * waterfront.max_outbox_size,
  limits: tasks.Limits { cpu: :per_slice(10s), memory: 4 << 20 },
}

// However the connection ends, even in a panic, its Visit is dropped, and that runs the cleanup.
unique type Visit { guest: GuestId } cleanup disconnect(guest)

fn disconnect(guest: GuestId) {
  shared_state.change(Shared, (state, tx) => state.disconnect(edit tx, guest))
}

pub fn handle_connection(edit connection: listener.Connection) {
  address = connection.address()  // It can't be had once the connection has closed.
  visit = Visit { guest: shared_state.change(Shared, (state, _) => state.arrive(address)) }
  var gauge = LinkGauge.new(connection.socket)
  var allowance = Bucket.full(line_rate, Clock.monotonic())
  loop {
    link = gauge.measure()
    outbox = shared_state.change(Shared, (state, _) => state.take_outbox(visit.guest, link))
    connection.send(outbox.text)
    if outbox.is_last { return }

    line = next_line(edit connection, visit.guest, gauge) else continue
    connection.flush()
    if not keep_to_line_rate(edit allowance) { return }
    if not run_in_turn(address, visit.guest, line.utf8_lossy()) { return }
  }
}

// Returns none if there may be something to send first.
fn next_line(edit connection: listener.Connection, guest: GuestId, gauge: LinkGauge) -> List<u8>? {
  connection.idle_timeout = idle_timeout(guest)
  connection.mark_idle()  // A shutdown doesn't wait for a connection that is between commands.
  doorbell = waterfront.doorbell(guest)
  gauge.polling(doorbell, () => {
    connection.read_line_or(max_line_size, doorbell, () => has_output(guest) or gauge.has_cleared())
  })
}

// A cook may wait any time for friends or for their turn. TCP keepalive drops a dead one.
fn idle_timeout(guest: GuestId) -> Duration {
  is_seated = shared_state.read(Shared, state => state.is_seated(guest))
  if is_seated { forever } else { options.idle_timeout }
}

fn has_output(guest: GuestId) -> Bool {
  shared_state.read(Shared, state => state.has_output(guest))
}

// Waits until the connection is allowed another line. Returns false if canceled.
fn keep_to_line_rate(edit allowance: Bucket) -> Bool {
  while allowance.try_take(line_rate, Clock.monotonic()) is :wait(delay) {
    if tasks.sleep(delay) is not :woke { return false }
  }

  true
}

// An address's lines run one at a time, and all other tasks get a turn between two of them. So its
// thousands of connections hold up the clock no more than one would. Returns false if canceled.
fn run_in_turn(address: Addr?, guest: GuestId, line: Str) -> Bool {
  key = if address is some(known) { "{known}" } else { "" }
  pause = slots.run_when_free(key, () => 1, forever, () => {
    run_line(guest, line)
    tasks.sleep(0s)
  })

  pause == :woke
}

// People mistype, so a line that isn't a command is refused and doesn't end the connection.
fn run_line(guest: GuestId, line: Str) {
  if line.is_blank() { return }
  {
    typed = command.parse(line)

    // This is a change of its own, so that it stands even if the command is then refused.
    shared_state.change(Shared, (state, tx) => state.call_time_if_late(edit tx, guest, typed))
    shared_state.change(Shared, (state, tx) => state.run(edit tx, guest, typed))
  } catch refusal {
    shared_state.change(Shared, (state, tx) => state.refuse(edit tx, guest, refusal))
  }
}

// The listener calls this whenever a connection ends, unless handle_connection returned normally.
pub fn send_goodbye(socket: net.Conn, reason: listener.EndReason) {
  match reason {
    :full => _ = Net.write(socket, "The waterfront is full. Try again later.\n")
    :draining => _ = Net.write(socket, "The waterfront is closing. Kwaheri!\n")
    :idle => _ = Net.write(socket, "You've been quiet for too long. Kwaheri!\n")
    :too_long => _ = Net.write(socket, "That line is too long. Kwaheri!\n")
    :stopped(_) | :closed | :aborted => {}
  }
}
