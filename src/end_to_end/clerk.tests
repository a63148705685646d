// What the clerk types, and what she reads in the answer.
import server/scenarios { CommandResult, run_command }
import ../samples
import ../traveler

// ## Asking

pub const usual_legs = "FR:2027-03-02:2027-03-03:500MB IT:2027-03-04:2027-03-04:0.5GB"
pub const three_days = "FR:2027-03-01:2027-03-03:1GB"

const usual_phone = "-b B3 --takes sim --takes esim"
pub const sim_phone = "-b B3 --takes sim"
pub const esim_phone = "-b B3 --takes esim"

pub fn ask(legs: Str = usual_legs, phone: Str = usual_phone, options: Str = "") -> CommandResult {
  run_command("{phone} {options} {legs}")
}

// Legs of 1 GB a day in March, as in "FR 1-3, CH 4-5".
pub fn march_legs(stays: Str) -> Text {
  legs = stays.split_text(", ").map(stay => {
    [country, first, last] =
      stay.replace("-", " ").words().map(word => word.pad_start(2, '0')) else panic("that's a stay")
    "{country}:2027-03-{first}:2027-03-{last}:1GB"
  })

  legs.join(" ")
}

// ## Reading the answer

// What the usual providers sell her for the usual legs and phone.
pub const usual_sheet = """
  Buy today, 2027-03-01

  From    Kind    Item           Count   Each    EUR
  Aurora  card    eSIM [e]           1   1.00   1.00
  Aurora  plan    Week [week]        1  10.00  10.00
  Aurora  top-up  500 MB [more]      1   3.00   3.00
  Total                                        14.00

  Day by day

  Date        In   MB  Plan                  To do
  2027-03-02  FR  500  Week [week]           Install a new Aurora eSIM.
                                             Activate the plan. Its last day is 2027-03-08.
  2027-03-03  FR  500  Week [week]
  2027-03-04  IT  500  Week [week] (abroad)  Top up with 1 x 500 MB [more].

  """

pub fn expect_refusal(run: CommandResult, exit_code: Int, words: Str) {
  expect run.stderr.contains(words)
  expect run.exit_code == exit_code and run.stdout == ""
}

// If there's no sheet, it returns the message, so that a test which fails shows that.
pub fn total(run: CommandResult) -> Text {
  line = run.stdout.lines().first_where(line => line.starts_with("Total")) else return run.stderr
  line.trim_prefix("Total").trim()
}

// The items on the bill, in order.
pub fn bought(run: CommandResult) -> Text {
  lines =
    run.stdout.lines().filter(line => line.starts_with("Aurora") or line.starts_with("Boreal"))
  lines.map(line => Text(line.words().list()[2])).join(" ")
}

// Each row's country and day in March, as in "FR1 FR2 CH2".
pub fn rows(run: CommandResult) -> Text {
  lines = run.stdout.lines().filter(line => line.starts_with("2027-03-"))
  lines.map(line => "{line[12..14]}{line[8..10].trim_prefix("0")}").join(" ")
}

// The steps on the rows for this day in March.
pub fn steps_on(run: CommandResult, day: Int) -> Text {
  diary = run.stdout.cut_text("Day by day\n\n").1 else return run.stderr
  entries =
    traveler.read_diary(diary).filter(entry => entry.day.starts_with("{samples.march(day)}"))
  entries.flat_map(entry => entry.steps).join(" ")
}
