// All that's done for a guest who reads slowly. They're *behind* while text is piling up for them,
// in their outbox or on the network. Until they catch up, they're spared gossip, and their rivals
// can't start nights in quick succession.
part of waterfront

// A guest is behind once their outbox holds more than this. It's more than any one change sends.
const gossip_limit = 8 << 10

// The system would buffer minutes of news for a slow reader, and her prompts would wait behind it.
// So a link is jammed once it has held more than this size for this time.
const max_unacked_size = 1 << 10
const jam_time = 500ms

// A night sends a cook less than 30 KB apart from gossip. With turns of a second or two, that could
// come faster than she reads, so while she's behind, nights begin at least this far apart.
const reading_time = 30s

// Whether the text that has left a guest's outbox is getting through to them.
pub type Link = flowing | jammed

fn Guest.is_behind(self) -> Bool { @link is :jammed or @outbox.text.size > gossip_limit }

fn Waterfront.tell_gossip(edit self, edit tx: Tx, guest: GuestId, text: Str) {
  if @guests.at(guest).is_behind() {
    @guests.at_to_edit(guest).has_missed_gossip = true
  } else {
    @tell(edit tx, guest, text)
  }
}

// Adds how things stand to what a guest is about to be sent, if they've missed gossip and are no
// longer behind.
fn Waterfront.catch_up(edit self, guest: GuestId, edit outbox: Outbox) {
  edit reader = @guests.at_to_edit(guest)
  if not reader.has_missed_gossip or reader.is_behind() or outbox.is_last { return }
  reader.has_missed_gossip = false
  outbox.text.add("You were behind, so you missed some news of who came, went or is ready.\n")
  if reader.market is some(name) { outbox.text.add("{@sites.at(name).market.standing()}\n") }
}

// How long after the last night's start this guest may start another.
fn Waterfront.gap_between_nights(self, starter: GuestId) -> Duration fails Refusal {
  is_rival_behind =
    @market_of(starter).guests().any(other => other != starter and @guests.at(other).is_behind())
  if is_rival_behind { reading_time } else { 0s }
}

// Watches one connection's link. `link` is the latest reading.
pub type LinkGauge {
  socket: net.ConnId,
  link: Link = :flowing,
  filled_at: MonotonicTime? = none,  // since when it has held too much
}

pub fn LinkGauge.new(socket: net.ConnId) -> LinkGauge { LinkGauge { socket } }

pub fn LinkGauge.measure(edit self) -> Link {
  now = Clock.monotonic()
  @filled_at = if @has_room() { none } else { @filled_at else now }
  @link = if @filled_at is some(since) and now - since >= jam_time { :jammed } else { :flowing }
  @link
}

// Whether the latest reading was a jam, and that has cleared since.
pub fn LinkGauge.has_cleared(self) -> Bool { @link is :jammed and @has_room() }

// The system doesn't say when a jam clears. So during one, this rings `bell` every second for as
// long as `wait` takes.
pub fn LinkGauge.polling<T: Any, E>(self, bell: tasks.Notify, wait: fn() -> T fails E) -> T
    fails E {
  if @link is :flowing { return wait() }
  tasks.cancel_when(wait, () => while tasks.sleep(1s) is :woke { bell.wake_all() })
}

fn LinkGauge.has_room(self) -> Bool { Net.unacked_bytes(@socket) <= max_unacked_size }
