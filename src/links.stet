// Follows the links between one provider's JSON documents.
import error
import json { Json }
import tasks
import url
import ./calls { Endpoint }

// Where a link leads, in full, so that two spellings of one link are equal. Its query may hold a
// key, so other modules can't read or print it.
pub type Address { text: Text }

pub type Unreadable { address: Text, cause: error.Error }
  claim not @address.has('?')

pub fn Unreadable.is_gone(self) -> Bool { @cause.code == "404" or @cause.code == "410" }

pub Unreadable is Shown {
  fn text(self) -> LogLine { "{@address}: {@cause}" }
}

// A link that can't be followed, because it's malformed or leaves the provider's URL.
pub type BadLink { link: Text }
  claim not @link.has('?')

pub BadLink is Shown {
  fn text(self) -> LogLine { "the link {@link} doesn't lead to one of its own addresses" }
}

// The link isn't parsed, since a malformed one can hold a key too.
fn without_query(link: Str) -> Str { link.cut('?').0 }

pub fn start(endpoint: Endpoint, path: Url) -> Address {
  Address { text: endpoint.client.site.address_of(path) else panic("the path is a literal") }
}

// Resolves a link that was found in the document at this address.
pub fn Address.follow(self, link: Str) -> Address {
  Address { text: url.resolve(@text, link) else fail BadLink { link: without_query(link) } }
}

pub fn fetch<T: Json + Owned>(endpoint: Endpoint, address: Address) -> T {
  shown = without_query(address.text)
  path = endpoint.client.site.path_to(address.text) else fail BadLink { link: shown }
  calls.get_json<T>(endpoint, path) catch cause { fail Unreadable { address: shown, cause } }
}

// Fetches each document once, however many links lead to it.
pub fn fetch_all<T: Json + Owned + Copy>(
  endpoint: Endpoint,
  addresses: [Address],
) -> Map<Address, T> {
  distinct_addresses = Set.of(addresses).keys()
  Map.of_pairs(
    tasks.map(distinct_addresses, max_tasks: 8, address => (address, fetch<T>(endpoint, address)))
  )
}
