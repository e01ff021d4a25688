// Alerts that are declared in another module than the one that fingerprints them.
import fingerprint { Fingerprinted }

pub type Backup { pub job: u8, target: u8, attempt: Int }

pub Backup is Fingerprinted {
  may read
  kind = "backup"
  attempt as :volatile
}

pub fn Backup.new(job: u8, target: u8, attempt: Int) -> Backup { Backup { job, target, attempt } }

pub data HostDown { host: Text }
