// Reading a catalog: following its links, starting over if it changes, and refusing a damaged one.
import server/scenarios { CommandResult, FakeResponse, Peers }
import ../catalog { Plan }
import ../main { at_counter }
import ../samples
import ./clerk { ask, bought, esim_phone, expect_refusal, three_days, total, usual_sheet }
import ./fake_providers { Edit, aurora, france, publish, rewrite, usual_providers }

with scenarios
with Peers = usual_providers()

test "the command follows the links that matter, each once, and prints the cheapest choice" {
  at_counter(() => {
    expect ask() == CommandResult { stdout: usual_sheet }
    expect Peers.calls["a/bands/eu"] == 1 and not Peers.calls.has("a/bands/jp")
  })
}

test "a misspelled optional field counts as left out, with no message" {
  at_counter(() => {
    top_ups = [samples.top_up(1000, 1, base: "fr")]
    publish([aurora([Plan { ..france(), data_mb: 1000, top_ups }])])
    expect total(ask(three_days, esim_phone)) == "24.00"

    link = `"top_ups":"`
    for key, document in Peers.documents {
      if document.contains(link) { rewrite(key, link, `"topups":"`) }
    }

    run = ask(three_days, esim_phone)
    expect (total(run), bought(run), run.stderr) == ("62.00", "eSIM France France France", "")
  })
}

// ## Catalogs that change while they're read

test "a link that has gone starts the reading over" {
  at_counter(() => {
    rewrite("a/pages/2", "../zones/fr", "/zones/old")
    Peers.edits = [
      Edit { after: "a/pages/2", key: "a/pages/2", from: "/zones/old", to: "/zones/fr" },
    ]
    expect ask() == CommandResult { stdout: usual_sheet }
    expect Peers.calls["a/catalog"] == 2
  })
}

test "a withdrawn link, a repeated plan or a new currency starts the reading over" {
  at_counter(() => {
    page = Peers.documents["a/pages/2"]
    Peers.mishaps["a/pages/2"] = [
      each(
        FakeResponse { status: 410 },
        FakeResponse { body: page.replace(`"week"`, `"japan"`) },
        FakeResponse { body: page.replace("EUR", "USD") },
      ),
    ]
    expect ask() == CommandResult { stdout: usual_sheet }
    expect Peers.calls["a/catalog"] == 2
  })
}

test "pages from two editions aren't mixed" {
  at_counter(() => {
    rewrite("a/catalog", `"provider":"Aurora"`, `"edition":"1","provider":"Dawn"`)
    rewrite("a/pages/2", `"provider"`, `"edition":"2","provider"`)
    expect_refusal(ask(), 3, "keeps changing")

    Peers.edits = [
      Edit {
        after: "a/catalog",
        key: "a/catalog",
        from: `"1","provider":"Dawn"`,
        to: `"2","provider":"Aurora"`,
      },
    ]
    expect ask() == CommandResult { stdout: usual_sheet }
  })
}

test "an edition has to be on every page or on none" {
  at_counter(() => {
    rewrite(each("a/catalog", "a/pages/2"), `"provider"`, `"edition":"1","provider"`)
    expect_refusal(ask(three_days, esim_phone), 3, "it keeps changing while it's read")
  })
}

// ## Catalogs that are refused

table Damage   | key: Str     | from: Str     | to: Str                     | words: Str {
  price        | "b/catalog"  | `"price":14`  | `"price":-14`               | "price"
  start        | "b/catalog"  | "purchase"    | "someday"                   | "starts"
  currency     | "b/catalog"  | "EUR"         | "USD"                       | "can't compare prices in EUR with prices in USD"
  cut_off      | "b/bands"    | "]"           | ""                          | "bands"
  foreign_link | "a/zones/fr" | "../bands/eu" | "http://elsewhere.example/" | "its own addresses"
  broken_link  | "a/zones/fr" | "../bands/eu" | "/nowhere"                  | "nowhere"
  circle       | "a/pages/2"  | `"plans"`     | `"next":"/catalog","plans"` | "circle"
  twin         | "a/pages/2"  | `"week"`      | `"japan"`                   | "lists the plan japan twice"
}

test "a damaged catalog is refused" {
  at_counter(() => {
    damage = each(Damage.all)
    rewrite(damage.key, damage.from, damage.to)
    expect_refusal(ask(), 3, damage.words)
  })
}

test "a document of over 16 MiB is refused as too large" {
  at_counter(() => {
    Peers.documents["b/bands"].add(" ".repeat(16 << 20))
    expect_refusal(ask(), 3, "too large")
  })
}

// The provider takes each id for its first meaning, and quotes that one's price.
test "a card or a top-up isn't sold at the price of another with its id" {
  at_counter(() => {
    rewrite("a/catalog", `"id":"s"`, `"id":"e"`)
    expect_refusal(ask(phone: "-b B20 --takes sim"), 3, "gives the id e to two different cards")

    rewrite("a/catalog", `"id":"e","kind":"sim"`, `"id":"s","kind":"sim"`)
    rewrite("a/top-ups/all", `"id":"bait"`, `"id":"more"`)
    rewrite("a/top-ups/all", `["japan"]`, `["week"]`)
    run = ask("FR:2027-03-02:2027-03-02:9GB", "-b B20 --takes sim")
    expect_refusal(run, 3, "gives the id more to two different top-ups")
  })
}

test "two lists may have one top-up, but only on the same terms" {
  at_counter(() => {
    rewrite("a/catalog", "/zones/jp", "/zones/fr")
    rewrite("a/catalog", `"data_mb":9000`, `"data_mb":0`)
    Peers.documents["a/top-ups/jp"] = `
      {"top_ups":[{"id":"more","name":"Half","price":4,"data_mb":500,"works_abroad":true,"base_plans":[]}]}
      `
    expect ask() == CommandResult { stdout: usual_sheet }

    (from, to) = each(("500", "501"), ("true", "false"))
    rewrite("a/top-ups/jp", from, to)
    expect_refusal(ask(), 3, "gives the id more to two different top-ups")
  })
}
