// Imports two columns of a bank statement. The amounts explain themselves, and the dates need one
// answer from someone who knows.
import conventions
import time

fn main() {
  amounts =
    conventions.numbers(["1,250", "(2.400,50)", "", "pending", "(17,5)", "(3)"], allowed_bad: 1)
  Console.print("The amounts are written as {amounts.survivors[0]}.")
  for index, outcome in amounts.outcomes {
    meaning = match outcome {
      :converted(amount) => "{amount}"
      :disputed => "in doubt"
      :bad => "bad"
      :blank => "blank"
    }

    Console.print("  \"{amounts.batch[index]}\" is {meaning}")
  }

  dates = conventions.dates(["03/04/2024", "05/05/2024", "06/07/2024"])
  Console.print("\n{dates.report()}")

  // Someone looks the example up, and finds that the payment was made on 3 April.
  answer = dates.readings(dates.examples()[0]).first_where(
    reading => reading.value is some(date) and date.to_date() == time.Date.of(2024, 4, 3)
  ) else panic("3 April is one of the readings")

  answered = conventions.dates(dates.batch, dates.allowed_bad, answer.conventions, dates.years)
  Console.print("\nWith that answer, the dates are:")
  for value in answered.values() {
    if value is some(date) { Console.print("  {date}") }
  }
}
