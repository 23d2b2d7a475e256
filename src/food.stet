// What's on the menu.

pub type Kind = seafood | meat | bread

// How far one side of a skewer has cooked. It's raw at 0, and gains the heat that's under it.
pub type Doneness = Int where it >= 0

// The heat that a dripping skewer adds to each spot beside it.
pub type Fat = Int where 0 <= it <= 2

// `price` is in shillings. Customers like a food best somewhere from `rarest` to `darkest`.
pub table Food | kind: Kind | fat: Fat | price: Int | rarest: Int | darkest: Int {
  prawns       | :seafood   | 0        | 5000       | 4           | 8
  lobster      | :seafood   | 0        | 8000       | 6           | 10
  kingfish     | :seafood   | 1        | 5000       | 6           | 10
  octopus      | :seafood   | 0        | 6000       | 10          | 14
  mishkaki     | :meat      | 2        | 5000       | 8           | 13
  chicken      | :meat      | 1        | 4000       | 10          | 13
  chapati      | :bread     | 0        | 2000       | 4           | 6
  naan         | :bread     | 0        | 3000       | 4           | 8
}

// Players call a skewer by its number, which is its place on the round's tray, counting from 1.
pub data Skewer { number: Int, food: Food }

// `first` is the side that starts on the coals.
pub data Sides { first: Doneness = 0, second: Doneness = 0 }
