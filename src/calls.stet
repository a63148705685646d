// Makes one call to a provider, and decides when to make it again. Every call only reads, so any of
// them can be repeated.
import backoff { Backoff }
import json { Json }
import tasks
import web
import ./trip { Provider }

const max_tries = 3
const try_limit: Duration = 5s
const call_limit: Duration = 20s

// A provider that asks for no wait at all would otherwise be flooded.
const shortest_wait: Duration = 250ms

// Where one provider's calls go.
pub data Endpoint { provider: Provider, client: web.Client }

pub fn get_json<T: Json + Owned>(endpoint: Endpoint, path: Url) -> T {
  request = web.Request {
    // No cache may answer for the provider.
    headers: [("accept", "application/json"), ("cache-control", "no-cache")],
    timeout: try_limit,
    decompress: true,
    allow_close_delimited: true,  // JSON shows whether it was cut off.
    truncate_body: true,          // A 429's wait counts even if its body is broken.
  }

  _ = backlog_shrank.wait_until(forever, () => Backlog.is_empty(endpoint.provider))
  var sent = tasks.limit_waits(call_limit, () => send_patiently(endpoint, path, request))

  // `truncate_body` is only meant for errors, but it also lets a document that's over the size
  // limit through, cut short. This undoes that, so that the clerk is told that it's too large.
  if sent is :response(cut) and cut.ok() and cut.truncated { sent = :too_large(cut.status, :body) }
  sent.require_success(request).parse_json<T>()
}

// Returns the last result. No wait is begun that would pass the task's deadline.
fn send_patiently(endpoint: Endpoint, path: Url, request: web.Request) -> web.SendResult {
  var tries = Backoff(max_attempts: max_tries), entry: BacklogEntry? = none
  loop {
    sent = endpoint.client.send(path, request)
    if wait_asked_for(sent) is some(wait) {
      if entry is none { entry = Backlog.join(endpoint.provider) }
      if wait >= tasks.deadline_left() or tasks.sleep(wait) is not :woke { return sent }
    } else if not is_worth_another_try(sent) or not tries.wait(at_least: web.retry_wait(sent)) {
      return sent
    }
  }
}

// A 429 that says how long to wait doesn't count as a try.
fn wait_asked_for(sent: web.SendResult) -> Duration? {
  :response(response) = sent else return none
  if response.status != 429 { return none }
  max(try response.retry_after(Clock.now()), shortest_wait)
}

fn is_worth_another_try(sent: web.SendResult) -> Bool {
  match sent {
    :truncated(200..=399, _) | :lost(_) | :timed_out => true
    :not_sent(why) => not why.is_lasting()
    else => sent.status() is some(408 | 429 | 500..=599)
  }
}

// ## The backlog

// A provider's backlog is the calls that it has told to try later, and that haven't ended. No new
// call to it begins while there are any, or new ones could use up all that it allows until those
// ran out of time.
shared port Backlog = BacklogSizes { join, leave, is_empty }

default Backlog = BacklogSizes {}

type BacklogSizes { by_provider: [Int; Provider.all.size] = [0; Provider.all.size] }

// A call is in the backlog for as long as it holds one of these.
unique type BacklogEntry { provider: Provider } cleanup Backlog.leave(provider)

const backlog_shrank = tasks.Notify.new()

fn BacklogSizes.join(edit self, provider: Provider) -> BacklogEntry {
  @by_provider[Int(provider)] += 1
  BacklogEntry { provider }
}

fn BacklogSizes.leave(edit self, provider: Provider) {
  @by_provider[Int(provider)] -= 1
  backlog_shrank.wake_all()
}

fn BacklogSizes.is_empty(self, provider: Provider) -> Bool { @by_provider[Int(provider)] == 0 }
