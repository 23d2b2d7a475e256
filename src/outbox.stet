// Each guest's outbox, which holds what they've been told until their connection can send it.
part of waterfront

// A guest whose outbox would grow past this is disconnected.
pub const max_outbox_size = 64 << 10

const output_added = tasks.Notify.new()

// What a guest has yet to be sent. If `is_last` is set, their connection ends after that.
pub data Outbox { text: Text = "", is_last: Bool = false }

// Is woken whenever something is added to this guest's outbox.
pub fn doorbell(guest: GuestId) -> tasks.Notify { output_added.derive(Int(guest)) }

pub fn Waterfront.has_output(self, guest: GuestId) -> Bool { @guests.at(guest).outbox.text != "" }

// `link` says what has become of the text that was taken before.
pub fn Waterfront.take_outbox(edit self, guest: GuestId, link: Link) -> Outbox {
  edit taker = @guests.at_to_edit(guest)
  taker.link = link
  var outbox = replace(edit taker.outbox, Outbox {})
  @catch_up(guest, edit outbox)
  outbox
}

// Whatever a guest's own command sends them is their reply, so they're spared none of it.
fn Waterfront.deliver(edit self, edit tx: Tx, mail: Mail, asked_by: GuestId? = none) {
  for letter in mail.letters {
    if letter.weight is :gossip and letter.to != asked_by {
      @tell_gossip(edit tx, letter.to, letter.text)
    } else {
      @tell(edit tx, letter.to, letter.text)
    }
  }

  if mail.result is some(result) { @results.keep(result) }
}

// Adds a line to the guest's outbox.
fn Waterfront.tell(edit self, edit tx: Tx, guest: GuestId, text: Str) {
  edit outbox = @guests.at_to_edit(guest).outbox
  if outbox.is_last { return }
  outbox.is_last = outbox.text.size + text.size > max_outbox_size
  outbox.text.add(if outbox.is_last { "You fell too far behind." } else { text })
  outbox.text.add("\n")
  tx.wake_all(doorbell(guest))
}

// Ends the guest's connection, once what they've been told has been sent.
fn Waterfront.hang_up(edit self, guest: GuestId) { @guests.at_to_edit(guest).outbox.is_last = true }
