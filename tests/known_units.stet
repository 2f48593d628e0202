// The known units, as README.md lists them, for the tests and the scripts. This mustn't be taken
// from the package's own list, or a unit that went missing there wouldn't be noticed.

pub const currencies: List<Text> = [
  "$", "€", "£", "¥", "₹", "R$", "kr", "zł", "USD", "EUR", "GBP", "CHF", "JPY", "INR", "CAD", "AUD",
]

pub const known_units: List<Text> = currencies + ["%"]
