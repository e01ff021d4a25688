// The owner's crash of a service, which several files' tests share.
import fingerprint { Fingerprinted, Grouping, TeamKey }

pub data Context { labels: Map<Text, Text> }

pub data Crash {
  cluster: Text,
  labels: Map<Text, Text>,
  annotations: Map<Text, Text>,
  ctx: Context,
}

Crash is Fingerprinted {
  kind = "pod_crash"
  skip annotations, ctx
}

// Returns the fingerprints of a crash of `api` and one of `web`, under the rules.
pub fn api_and_web(rules: Str) -> List<u64> {
  key = TeamKey.from_hex("000102030405060708090a0b0c0d0e0f")
  grouping = Grouping<Crash>.read(rules)
  ["api", "web"].map(service => {
    labels = Map<Text, Text>.of_pairs([("service", service)])
    grouping.of(Crash { cluster: "eu1", labels, annotations: labels, ctx: Context { labels } }, key)
  })
}
