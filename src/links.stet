// Follows the links between one provider's JSON documents.
import error
import json { Json }
import tasks
import url
import web

// Where a link leads, in full, so that two spellings of one link are equal.
pub type Address = distinct Text

pub data Unreadable { address: Text, cause: error.Error }

pub fn Unreadable.is_gone(self) -> Bool { @cause.code == "404" or @cause.code == "410" }

pub Unreadable is Shown {
  fn text(self) -> LogLine { "{@address}: {@cause}" }
}

// A link that can't be followed, because it's malformed or leaves the provider's URL.
pub data BadLink { link: Text }

pub BadLink is Shown {
  fn text(self) -> LogLine { "the link {@link} doesn't lead to one of its own addresses" }
}

pub fn start(api: web.Client, path: Url) -> Address {
  Address(api.site.address_of(path) else panic("the path is a literal"))
}

// Resolves a link that was found in the document at this address.
pub fn Address.follow(self, link: Str) -> Address {
  Address(url.resolve(Str(self), link) else fail BadLink { link })
}

pub fn fetch<T: Json + Owned>(api: web.Client, address: Address) -> T {
  path = api.site.path_to(Str(address)) else fail BadLink { link: Str(address) }
  api.get_json<T>(path) catch cause { fail Unreadable { address: Str(address), cause } }
}

// Fetches each document once, however many links lead to it.
pub fn fetch_all<T: Json + Owned + Copy>(api: web.Client, addresses: [Address]) -> Map<Address, T> {
  distinct_addresses = Set.of(addresses).keys()
  Map.of_pairs(
    tasks.map(distinct_addresses, max_tasks: 8, address => (address, fetch<T>(api, address)))
  )
}
