// A disk check flaps fifty times, and only its first firing sends a page. So does a service that
// crashes in three pods. The team's key comes from FINGERPRINT_KEY, as 32 hex digits, and its
// grouping for crashes from CRASH_GROUPING.
import fingerprint { Fingerprinted, Grouping, TeamKey }
import settings

data DiskFull { host: Text, mount: Text, fired_at: Moment, used_percent: F64 }
data HostDown { host: Text, fired_at: Moment }
data Crash { cluster: Text, labels: Map<Text, Text>, fired_at: Moment }

DiskFull is Fingerprinted { fired_at as :volatile, used_percent as :volatile }
HostDown is Fingerprinted { fired_at as :volatile }

Crash is Fingerprinted {
  kind = "pod_crash"
  fired_at as :volatile
}

fn configured_key() -> TeamKey {
  secret =
    settings.secret("FINGERPRINT_KEY") else fail settings.invalid("FINGERPRINT_KEY", "isn't set")
  TeamKey.from_hex(secret.expose()) catch e { fail settings.invalid("FINGERPRINT_KEY", "{e}") }
}

fn configured_grouping() -> Grouping<Crash> {
  rules = settings.text("CRASH_GROUPING") else return Grouping<Crash>.read("ignore labels[pod]")
  Grouping<Crash>.read(rules) catch e { fail settings.invalid("CRASH_GROUPING", "{e}") }
}

fn page_once(edit firings: Map<u64, Int>, group: u64, message: Str) {
  if not firings.has(group) { Console.print("page {group.hex(16)}: {message}") }
  firings.increment(group)
}

fn main() {
  key = configured_key()
  grouping = configured_grouping()
  var firings = Map<u64, Int>()
  for minute in 0..50 {
    alert = DiskFull {
      host: "db1",
      mount: "/var",
      fired_at: Clock.now() + 1m * minute,
      used_percent: 90.0 + F64(minute % 7),
    }

    page_once(edit firings, fingerprint.of(alert, key), "{alert.mount} is full on {alert.host}")
  }

  outage = HostDown { host: "db1", fired_at: Clock.now() }
  page_once(edit firings, fingerprint.of(outage, key), "{outage.host} is down")
  for pod in ["api-7f9", "api-c22", "api-e05"] {
    labels = Map<Text, Text>.of_pairs([("service", "api"), ("pod", pod)])
    crash = Crash { cluster: "eu1", labels, fired_at: Clock.now() }
    page_once(edit firings, grouping.of(crash, key), "{pod} crashed in {crash.cluster}")
  }

  Console.print("{firings.values().sum()} firings, {firings.size} pages")
}
