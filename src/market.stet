// One market: its seats, and what the players in them are told.
import ./command { Name }
import ./mail { GuestId, Mail }
import ./refusal { Refusal }

const max_cooks = 5

data Seat { name: Name, guest: GuestId }

pub type Market { name: Name, seats: List<Seat> = [] }

pub fn Market.new(name: Name) -> Market { Market { name } }

pub fn Market.is_deserted(self) -> Bool { @seats.is_empty() }

pub fn Market.join(edit self, edit mail: Mail, guest: GuestId, name: Name) fails Refusal {
  if @seats.any(seat => seat.name == name) { fail Refusal.name_taken }
  if @seats.size == max_cooks { fail Refusal.market_full }
  @seats.push(Seat { name, guest })
  @announce(edit mail, "{name} sets up a stall at {@name}. Cooks: {@names().join(", ")}.")
}

pub fn Market.leave(edit self, edit mail: Mail, guest: GuestId) {
  cook = @seat_of(guest)
  @announce(edit mail, "{@seats[cook].name} leaves {@name}.")
  _ = @seats.remove(cook)
}

fn Market.names(self) -> List<Text> { @seats.map(seat => seat.name) }

fn Market.seat_of(self, guest: GuestId) -> Int {
  @seats.find_where(seat => seat.guest == guest) else panic("a guest's market has their seat")
}

fn Market.announce(self, edit mail: Mail, text: Str) {
  for seat in @seats { mail.send(seat.guest, text) }
}
