// The owner's crash of a service, which several files' tests share.
import fingerprint { Fingerprinted, Grouping }
import ./helpers { key }

pub type Labels = Map<Text, Text>

pub data Context { labels: Labels }

pub data Crash {
  cluster: Text,
  labels: Labels,
  fired_at: Moment,
  annotations: Labels,
  ctx: Context,
}

Crash is Fingerprinted {
  kind = "pod_crash"
  fired_at as :volatile
  skip annotations, ctx
}

// Reads labels such as "service=api pod=a".
pub fn labels(text: Str) -> Labels {
  Map.of(text.words().list(), word => ("{word.cut('=').0}", "{word.cut('=').1 else ""}"))
}

// Returns a crash that has those labels, which are in its skipped fields too.
pub fn crash_with(text: Str, cluster: Str = "eu1") -> Crash {
  Crash {
    cluster,
    labels: labels(text),
    fired_at: Moment.epoch(),
    annotations: labels(text),
    ctx: Context { labels: labels(text) },
  }
}

// Returns the fingerprints of a crash of `api` and one of `web`, under the rules.
pub fn api_and_web(rules: Str) -> List<u64> {
  grouping = Grouping<Crash>.read(rules)
  ["api", "web"].map(service => grouping.of(crash_with("service={service}"), key))
}
