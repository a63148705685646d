// A provider's URL and its links may have a key in their query. The calls carry it, and no message
// shows it.
import server/scenarios { CommandResult, FakeResponse, Peers }
import ../main { at_counter_with, provider_urls }
import ./clerk { ask, esim_phone, expect_refusal, march_legs, usual_sheet }
import ./fake_providers { rewrite, usual_providers }

with scenarios
with Peers = usual_providers()

fn expect_discreet_refusal(run: CommandResult, exit_code: Int, words: Str) {
  expect_refusal(run, exit_code, words)
  expect not run.stderr.contains("SECRET") and not run.stderr.contains("?")
}

// Each kind of link that provider a has, with the document that it's in and where it leads.
table Link | key: Str     | text: Str        | path: Str {
  page     | "a/catalog"  | "pages/2"        | "/pages/2"
  home     | "a/pages/2"  | "../zones/fr"    | "/zones/fr"
  abroad   | "a/pages/2"  | "/zones/eu"      | "/zones/eu"
  top_ups  | "a/pages/2"  | "../top-ups/all" | "/top-ups/all"
  bands    | "a/zones/fr" | "../bands/eu"    | "/bands/eu"
}

// Provider a's URL has a key, and each of its links repeats that and adds a secret of its own.
fn with_keys(story: fn()) {
  at_counter_with(provider_urls("?key=SECRET1"), () => {
    query = "?key=SECRET1&token=SECRET2"
    for link in Link.all { rewrite(link.key, link.text, "{link.text}{query}") }
    rewrite("a/zones/eu", "/bands/eu", "/bands/eu{query}")
    story()
  })
}

test "the calls carry their queries, and the sheet doesn't" {
  with_keys(() => {
    expect ask() == CommandResult { stdout: usual_sheet }
    for key, query in Peers.queries {
      if key.starts_with("a/") { expect query["key"] == "SECRET1" }
    }

    for link in Link.all { expect Peers.queries["a{link.path}"]["token"] == "SECRET2" }
  })
}

test "a zone that fails, or a link that leaves the provider, is named without the key" {
  at_counter_with(provider_urls("/a?key=SECRET123"), () => {
    Peers.documents["a/a/catalog"] = `
      {"provider":"Aurora","currency":"EUR",
       "plans":[{"id":"week","name":"Week","price":10,"days":7,"starts":"activation",
         "needs_new_card":false,"data_mb":2000,"zone":"zones/fr?key=SECRET123"}]}
      `
    Peers.mishaps["a/a/zones/fr"] = List.filled(3, FakeResponse { status: 500 })
    legs = march_legs("FR 1-2")
    run = ask(legs, esim_phone)
    expect_discreet_refusal(run, 3, "zones/fr")
    expect run.stderr.contains("responded with 500")

    rewrite("a/a/catalog", "zones/fr", "/elsewhere/fr")
    expect_discreet_refusal(ask(legs, esim_phone), 3, "/elsewhere/fr")
  })
}

test "whichever call fails, and however, it's named without its query" {
  with_keys(() => {
    path = each(Link.all.map(link => link.path) + ["/catalog", "/price"])
    echo = "{path}?key=SECRET1"
    response = each(
      FakeResponse { status: 0 },
      FakeResponse { delay_ms: 6000 },
      FakeResponse { status: 302, headers: [("location", echo)] },
      FakeResponse { status: 403, body: "\{\"error\":\"{echo}\"\}" },
      FakeResponse { status: 404, body: echo },
      FakeResponse { status: 500, body: echo },
      FakeResponse { body: echo },
      FakeResponse { body: "\{\"{echo}\":\"{echo}\"\}" },
    )
    Peers.mishaps["a{path}"] = List.filled(9, response)
    expect_discreet_refusal(ask(), 3, if path == "/price" { "can't reconfirm" } else { path })
  })
}

test "whichever link is bad, and however, it's named without its query" {
  with_keys(() => {
    link = each(Link.all)
    bad = each(
      "http://elsewhere.example/astray",
      "//elsewhere.example/astray",
      "http://[astray",
      " /astray",
      "mailto:astray",
      "/astray?key=SECRET3&",
      "/astray?next=/a?SECRET3&",
      "/astray?SECRET 3#",
      "/astray#top",
    )
    rewrite(link.key, link.text, bad)
    expect_discreet_refusal(ask(), 3, "astray")
  })
}

test "a link can't give another value to a key that's in the provider's URL" {
  with_keys(() => {
    link = each(Link.all)
    rewrite(link.key, "{link.text}?key=SECRET1", "{link.text}?key=SECRET3")
    expect_discreet_refusal(ask(), 3, "{link.path} doesn't lead to one of its own addresses")
  })
}

test "a provider's URL that's wrong isn't shown with its query" {
  (ending, exit_code, words) = each(
    ("?key=SECRET 1", 2, "PROVIDER_A_URL"),
    ("?key=SECRET1#top", 2, "PROVIDER_A_URL"),
    ("/../a?key=SECRET1", 2, "segment"),
    ("/astray?key=SECRET1", 3, "/astray/catalog"),
  )
  at_counter_with(provider_urls(ending), () => expect_discreet_refusal(ask(), exit_code, words))
}
