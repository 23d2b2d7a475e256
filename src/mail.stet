// What a change to a market has to tell its players. The rules only collect it, and the waterfront
// delivers it.
import ./results { Result }

// Identifies a connection. No id is used twice.
pub type GuestId = distinct Int

// Gossip is news of who came, went or is ready. Others can make any amount of it, so a guest who is
// behind is spared it.
pub type Weight = essential | gossip

pub data Letter { to: GuestId, text: Text, weight: Weight }

// A change that ends a night also has its result, for those who aren't there to be told.
pub type Mail { pub readonly letters: List<Letter> = [], pub result: Result? = none }

pub fn Mail.new() -> Mail { Mail {} }

pub fn Mail.send(edit self, to: GuestId, text: Str, weight: Weight = :essential) {
  @letters.push(Letter { to, text, weight })
}
