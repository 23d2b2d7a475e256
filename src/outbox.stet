// Each guest's outbox, which holds what they've been told until their connection can send it.
part of waterfront

// A guest who falls further behind than this is disconnected.
pub const max_outbox_size = 64 << 10

// A guest who is further behind than this is spared gossip. It's more than any one change sends.
const gossip_limit = 8 << 10

const output_added = tasks.Notify.new()

// What a guest has yet to be sent. If `is_last` is set, their connection ends after that.
pub data Outbox { text: Text = "", is_last: Bool = false }

// Is woken whenever something is added to this guest's outbox.
pub fn doorbell(guest: GuestId) -> tasks.Notify { output_added.derive(Int(guest)) }

pub fn Waterfront.has_output(self, guest: GuestId) -> Bool { @guests.at(guest).outbox.text != "" }

// A guest who has missed gossip is brought up to date as soon as they aren't lagging.
pub fn Waterfront.take_outbox(edit self, guest: GuestId, is_lagging: Bool = false) -> Outbox {
  edit taker = @guests.at_to_edit(guest)
  taker.is_lagging = is_lagging
  var outbox = replace(edit taker.outbox, Outbox {})
  if taker.has_missed_gossip and not is_lagging and not outbox.is_last {
    taker.has_missed_gossip = false
    outbox.text.add("You were behind, so you missed some news of who came, went or is ready.\n")
    if taker.market is some(name) { outbox.text.add("{@sites.at(name).market.standing()}\n") }
  }

  outbox
}

fn Guest.is_behind(self) -> Bool { @is_lagging or @outbox.text.size > gossip_limit }

// Whatever a guest's own command sends them is their reply, so they're spared none of it.
fn Waterfront.deliver(edit self, edit tx: Tx, mail: Mail, asked_by: GuestId? = none) {
  for letter in mail.letters {
    if letter.weight is :gossip and letter.to != asked_by and @guests.at(letter.to).is_behind() {
      @guests.at_to_edit(letter.to).has_missed_gossip = true
    } else {
      @tell(edit tx, letter.to, letter.text)
    }
  }

  if mail.result is some(result) { @results.keep(result) }
}

// Adds a line to the guest's outbox.
fn Waterfront.tell(edit self, edit tx: Tx, guest: GuestId, text: Str) {
  edit outbox = @guests.at_to_edit(guest).outbox
  if outbox.is_last { return }
  outbox.is_last = outbox.text.size + text.size > max_outbox_size
  outbox.text.add(if outbox.is_last { "You fell too far behind." } else { text })
  outbox.text.add("\n")
  tx.wake_all(doorbell(guest))
}

// Ends the guest's connection, once what they've been told has been sent.
fn Waterfront.hang_up(edit self, guest: GuestId) { @guests.at_to_edit(guest).outbox.is_last = true }
