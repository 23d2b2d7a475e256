// A night of ann and bob on a fixed deal, for tests that follow a line to the text that's sent.
import ./crowd { Customer }
import ./deal { Deal }
import ./food { Food, Skewer }
import ./mail { GuestId }
import ./waterfront { Waterfront }

pub const dealt = Deal {
  // These are prawns, lobster, kingfish, octopus, mishkaki, chicken, chapati and naan.
  tray: List.filled_by(8, at => Skewer { number: at + 1, food: Food.all[at] }),
  crowd: [
    Customer { name: "Asha", wish: :exactly(:prawns), low: 5, high: 7, price: 9000 },
    Customer { name: "Mei", wish: :exactly(:lobster), low: 6, high: 10, price: 8000 },
    Customer { name: "Tatu", wish: :exactly(:mishkaki), low: 11, high: 13, price: 6000 },
    Customer { name: "Leila", wish: :any_of(:seafood), low: 6, high: 10, price: 5000 },
    Customer { name: "Neema", wish: :exactly(:chicken), low: 10, high: 14, price: 4000 },
    Customer { name: "Imani", wish: :any_of(:bread), low: 3, high: 5, price: 3000 },
  ],
  coals: [[1, 3, 2, 1, 2, 3], [2, 1, 3, 3, 2, 1]],
}

pub const ann = GuestId(1)
pub const bob = GuestId(2)

// The first round of a night of ann and bob, where ann divides.
pub type Night { pub state: Waterfront }

pub fn Night.new(first: Deal = dealt) -> Night {
  Night { state: waterfront.ann_and_bob_with(first) }
}

// What a cook has been sent since this was last asked.
pub fn Night.told(edit self, cook: GuestId) -> Text { @state.take_outbox(cook, :flowing).text }

// Returns the answer to the last of the lines.
pub fn Night.send(edit self, cook: GuestId, lines: Str) -> Text {
  for line in lines.lines() {
    _ = @told(cook)
    waterfront.type_line(edit @state, cook, line)
  }

  @told(cook)
}
