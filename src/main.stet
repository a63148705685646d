// dataplans --band BAND... --takes KIND... [--has-card PROVIDER]... [--no-going-back] LEG...
//
// PROVIDER_A_URL and PROVIDER_B_URL say where the two providers are.
import cli
import client
import io
import system
import time { Date }
import zone
import ./counter
import ./provider
import ./report
import ./search
import ./trip { Band, CardKind, Leg, Phone, Provider, Trip }

// Finds the cheapest sequence of prepaid data plans for a trip.
data Options {
  legs: List<Leg>,        // a stay and its daily data use, such as FR:2027-03-01:2027-03-05:500MB
  bands: List<Band>,      // a radio band that the phone has, such as B20
  takes: List<CardKind>,  // a kind of card that the phone takes
  cards: List<Provider>,  // a provider whose card the phone already has
  today: Date?,           // the day of the sale, if it isn't this machine's date
  no_going_back: Bool,    // never leave a plan waiting, for a traveler who won't keep cards
}
  where legs.size > 0, "give at least one LEG",
    bands.size > 0, "give at least one --band",
    takes.size > 0, "give --takes sim, --takes esim or both"

Options is cli.Cli {
  legs as "LEG"
  bands as "-b --band BAND"
  takes as "--takes"
  cards as "--has-card"
  today as "--today DATE"
}

fn trip_of(options: Options) -> Trip {
  claim if succeeds { trip.are_days_of(result.days, options.legs) }
  claim if succeeds { trip.wakes_where_she_slept(result.days, options.legs) }
  claim if succeeds { trip.repeats_only_at_borders(result.days) }
  claim if succeeds { trip.are_within_reach(result.days, result.bought_on) }
  claim if succeeds {
    result.phone.bands == options.bands
      and result.phone.takes == options.takes
      and result.phone.cards == options.cards
  }

  claim if succeeds { result.may_go_back != options.no_going_back }
  claim if succeeds and options.today is some(today) { result.bought_on == today }

  bought_on = options.today else zone.local(system.time_zone()).to_local(Clock.now()).date
  phone = Phone { bands: options.bands, takes: options.takes, cards: options.cards }
  days = trip.travel_days(options.legs, bought_on)
  Trip { bought_on, phone, days, may_go_back: not options.no_going_back }
}

fn main() -> u8 {
  // The offer is for the trip that the clerk typed, and the sheet is for that offer.
  claim before counter.make_offer(journey, _) {
    last cli.read<Options> returned typed
      and last trip_of(options) returned described
      and options == typed
      and described == journey
  }

  claim before io.write_stdout(text) {
    last counter.make_offer returned offer
      and last report.sheet(chosen, catalogs) returned sheet
      and identical(chosen, offer.itinerary)
      and identical(catalogs, offer.catalogs)
      and text == sheet.bytes
  }

  options = cli.read<Options>("dataplans") catch e { return cli.report(e) }
  journey = trip_of(options) catch e { return cli.report(cli.invalid("dataplans", "{e}")) }
  apis = provider.configured() catch e { return io.report(2, "dataplans: {e}") }

  // The pool is quiet, so that the clerk only hears of a call that fails for good.
  with Http = client.new_pool(quiet: true) {
    offer = counter.make_offer(journey, apis) catch e {
      return match e {
        search.Uncovered(gap) => io.report(1, "dataplans: {gap}")
        counter.Trouble(trouble) => io.report(3, "dataplans: {trouble}")
      }
    }

    io.write_stdout(report.sheet(offer.itinerary, offer.catalogs)) catch e {
      return io.report(4, "dataplans: the sheet is incomplete: {e}")
    }
  }

  0
}
