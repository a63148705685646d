// dataplans [OPTIONS] LEG...
import cli
import system
import time { Date }
import zone
import ./trip { Leg }

// Finds the cheapest sequence of prepaid data plans for a trip.
data Options {
  legs: Legs,    // a stay and its daily data use, such as FR:2027-03-01:2027-03-05:500MB
  today: Date?,  // the day of the sale, if it isn't this machine's date
}

type Legs = List<Leg> where it.size > 0

Options is cli.Cli { legs as "LEG", today as "--today DATE" }

fn local_date() -> Date { zone.local(system.time_zone()).to_local(Clock.now()).date }

fn main() -> u8 {
  options = cli.read<Options>("dataplans") catch e { return cli.report(e) }
  days = trip.travel_days(options.legs, options.today else local_date()) catch e {
    return cli.report(cli.invalid("dataplans", "{e}"))
  }

  for day in days { Console.print("{day.date} {day.country} {day.mb} MB") }
  0
}
