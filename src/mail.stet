// What a change to a market has to tell its players. The rules only collect it, and the waterfront
// delivers it.

// Identifies a connection. No id is used twice.
pub type GuestId = distinct Int

pub data Letter { to: GuestId, text: Text }
pub type Mail { pub readonly letters: List<Letter> = [] }

pub fn Mail.new() -> Mail { Mail {} }

pub fn Mail.send(edit self, to: GuestId, text: Str) { @letters.push(Letter { to, text }) }
