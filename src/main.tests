// These tests run the real main against two fake providers, on a simulated machine whose date is
// 2027-03-01.
import server/scenarios {
  CommandResult, FakeResponse, PeerRequest, Peers, peer_address, run_command, set_peer,
}

with scenarios

// ## The fake providers

// `documents` and `calls` are keyed by the provider and the path, as in "a/zones/fr".
shared type Providers {
  documents: Map<Text, Text>,
  calls: Map<Text, Int> = Map(),
  edits: List<Edit> = [],
}

// A change to the document `key`, which is made once the document `after` has been served.
data Edit { after: Text, key: Text, from: Text, to: Text }

Providers is Peers {
  fn respond(edit self, request: PeerRequest) -> FakeResponse {
    expect request.route[0] == "GET"
    key = "{request.peer}/{request.route[1..].join("/")}"
    @calls.increment(key)
    response = FakeResponse { body: @documents.get(key) else return FakeResponse { status: 404 } }
    for due in @edits.filter(each => each.after == key) {
      expect @documents[due.key].contains(due.from)
      @documents[due.key] = @documents[due.key].replace(due.from, due.to)
    }

    @edits.retain(each => each.after != key)
    response
  }
}

// Aurora's week, its top-up and an eSIM cost 14.00 for the usual trip. Boreal's plan and SIM cost
// 16.00. Aurora's Japanese plan is of no use, so nothing is served for its bands or its top-ups.
fn providers() -> Providers {
  var documents = Map<Text, Text>()
  documents["a/catalog"] = `
    {"provider":"Aurora","currency":"EUR","next":"pages/2",
     "cards":[{"id":"e","kind":"esim","price":1},{"id":"s","kind":"sim","price":5}],
     "plans":[{"id":"japan","name":"Japan","price":1,"days":7,"starts":"activation",
       "needs_new_card":false,"data_mb":9000,"zone":"/zones/jp","top_ups":"/top-ups/jp"}]}
    `
  documents["a/pages/2"] = `
    {"provider":"Aurora","currency":"EUR",
     "plans":[{"id":"week","name":"Week","price":10,"days":7,"starts":"activation",
       "needs_new_card":false,"data_mb":1000,"zone":"../zones/fr","top_ups":"../top-ups/all",
       "abroad":{"zone":"/zones/eu","max_mb":500}}]}
    `
  documents["a/zones/jp"] = `{"networks":[{"country":"JP","bands":"/bands/jp"}]}`
  documents["a/zones/fr"] = `{"networks":[{"country":"FR","bands":"../bands/eu"}]}`
  documents["a/zones/eu"] = `{"networks":[{"country":"IT","bands":"/bands/eu"}]}`
  documents["a/bands/eu"] = `{"bands":["B3","B20"]}`
  documents["a/top-ups/all"] = `
    {"top_ups":[
     {"id":"more","name":"500 MB","price":3,"data_mb":500,"works_abroad":true,"base_plans":["week"]},
     {"id":"bait","name":"9 GB","price":1,"data_mb":9000,"works_abroad":true,"base_plans":["japan"]}]}
    `
  documents["b/catalog"] = `
    {"provider":"Boreal","currency":"EUR","cards":[{"id":"s","kind":"sim","price":2}],
     "plans":[{"id":"week","name":"Europe","price":14,"days":10,"starts":"purchase",
       "needs_new_card":true,"data_mb":5000,"zone":"europe"}]}
    `
  documents["b/europe"] =
    `{"networks":[{"country":"FR","bands":"bands"},{"country":"IT","bands":"bands"}]}`
  documents["b/bands"] = `{"bands":["B3","n78"]}`
  Providers { documents }
}

with Peers = providers()

fn rewrite(key: Str, from: Str, to: Str) {
  expect Peers.documents[key].contains(from)
  Peers.documents[key] = Peers.documents[key].replace(from, to)
}

// ## Running the command

fn at_counter(story: fn()) {
  settings: [Str] = ["PROVIDER_A_URL={peer_address("a")}", "PROVIDER_B_URL={peer_address("b")}"]
  scenarios.run(main, autostart: false, settings: settings, story)
}

const usual_legs = "FR:2027-03-02:2027-03-03:500MB IT:2027-03-04:2027-03-04:0.5GB"

fn ask(phone: Str = "-b B3 --takes sim --takes esim") -> CommandResult {
  run_command("{phone} {usual_legs}")
}

fn total(run: CommandResult) -> Text {
  line = run.stdout.lines().first_where(line => line.starts_with("Total")) else return run.stderr
  line.trim_prefix("Total").trim()
}

fn expect_refusal(run: CommandResult, exit_code: Int, words: Str) {
  expect run.stderr.contains(words)
  expect run.exit_code == exit_code and run.stdout == ""
}

const usual_sheet = """
  Buy today, 2027-03-01

  From    Kind    Item    Count   Each    EUR
  Aurora  card    eSIM        1   1.00   1.00
  Aurora  plan    Week        1  10.00  10.00
  Aurora  top-up  500 MB      1   3.00   3.00
  Total                                 14.00

  Day by day

  Date        In   MB  Plan           To do
  2027-03-02  FR  500  Week           Install a new Aurora eSIM.
                                      Activate the plan. Its last day is 2027-03-08.
  2027-03-03  FR  500  Week
  2027-03-04  IT  500  Week (abroad)  Top up with 1 x 500 MB.

  """

// ## Choosing

test "it follows the links that matter, each once, and prints the cheapest choice" {
  at_counter(() => {
    expect ask() == CommandResult { stdout: usual_sheet }
    expect Peers.calls["a/bands/eu"] == 1 and not Peers.calls.has("a/bands/jp")
  })
}

test "the choice depends on the phone" {
  at_counter(() => {
    expect total(ask("-b B3 --takes sim")) == "16.00"
    expect total(ask("-b B3 --takes sim --has-card a")) == "13.00"
    expect total(ask("-b B20 --takes sim")) == "18.00"
    expect total(ask("-b N78 --takes sim --takes esim --has-card b")) == "16.00"
  })
}

test "a day that nothing covers is named" {
  at_counter(() => {
    expect_refusal(
      ask("-b B28 --takes sim"),
      1,
      "no plan covers FR on 2027-03-02: none has a network",
    )
    expect_refusal(ask("-b n78 --takes esim"), 1, "a card that the phone can't take")
  })
}

test "a mistake at the counter is refused before any call" {
  at_counter(() => {
    expect_refusal(ask("--takes sim"), 2, "--band")
    expect_refusal(ask("-b B3"), 2, "--takes")
    expect_refusal(run_command("-b B3 --takes sim"), 2, "LEG")
    expect_refusal(ask("-b B3 --takes sim FR"), 2, "COUNTRY:FIRST:LAST:DAILY")
    expect_refusal(ask("-b B3 --takes sim --today 2027-03-03"), 2, "begins before today")
    expect_refusal(ask("-b B3 --takes sim CH:2027-03-01:2027-03-09:1GB"), 2, "share more than")
    expect Peers.calls.is_empty()
  })
}

test "both providers have to be named" {
  scenarios.run(main, autostart: false, () => expect_refusal(ask(), 2, "PROVIDER_A_URL"))
}

// ## Catalogs that change while they're read

test "a link that has gone starts the reading over" {
  at_counter(() => {
    rewrite("a/pages/2", "../zones/fr", "/zones/old")
    Peers.edits = [
      Edit { after: "a/pages/2", key: "a/pages/2", from: "/zones/old", to: "/zones/fr" },
    ]
    expect ask() == CommandResult { stdout: usual_sheet }
    expect Peers.calls["a/catalog"] == 2
  })
}

test "pages from two editions aren't mixed" {
  at_counter(() => {
    rewrite("a/catalog", `"provider":"Aurora"`, `"edition":"1","provider":"Dawn"`)
    rewrite("a/pages/2", `"provider"`, `"edition":"2","provider"`)
    expect_refusal(ask(), 3, "keeps changing")

    Peers.edits = [
      Edit {
        after: "a/catalog",
        key: "a/catalog",
        from: `"1","provider":"Dawn"`,
        to: `"2","provider":"Aurora"`,
      },
    ]
    expect ask() == CommandResult { stdout: usual_sheet }
  })
}

// ## Providers that misbehave

test "a catalog that goes on and on is given up" {
  at_counter(() => {
    rewrite("b/catalog", `"plans"`, `"next":"/0","plans"`)
    for page in 0..100 {
      Peers.documents["b/{page}"] =
        `{"provider":"Boreal","currency":"EUR","plans":[],"next":` + "\"/{page + 1}\"\}"
    }

    set_peer("b", :slow(3s))
    expect_refusal(ask(), 3, "wasn't read within")
  })
}

test "nothing is offered unless both catalogs can be read" {
  at_counter(() => {
    set_peer("b", each(:down, :stall, :drop, :status(500), :status(404)))
    expect_refusal(ask(), 3, "can't read provider b's catalog")
  })
}

table Damage   | key: Str     | from: Str     | to: Str                     | words: Str {
  price        | "b/catalog"  | `"price":14`  | `"price":-14`               | "price"
  start        | "b/catalog"  | "purchase"    | "someday"                   | "starts"
  currency     | "b/catalog"  | "EUR"         | "USD"                       | "can't compare prices in EUR with prices in USD"
  cut_off      | "b/bands"    | "]"           | ""                          | "bands"
  foreign_link | "a/zones/fr" | "../bands/eu" | "http://elsewhere.example/" | "its own addresses"
  broken_link  | "a/zones/fr" | "../bands/eu" | "/nowhere"                  | "nowhere"
  circle       | "a/pages/2"  | `"plans"`     | `"next":"/catalog","plans"` | "circle"
  twin         | "a/pages/2"  | `"week"`      | `"japan"`                   | "lists the plan japan twice"
}

test "a damaged catalog is refused" {
  at_counter(() => {
    damage = each(Damage.all)
    rewrite(damage.key, damage.from, damage.to)
    expect_refusal(ask(), 3, damage.words)
  })
}
