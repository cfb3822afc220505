// What an operator is shown of a host, and of what keeps it from being empty.
import json { Json }
import ./fleet { Host }

pub type HostStatus = in_service | emptying | empty

pub data HostSummary is Json { name: Text, memory_mib: Int, used_mib: Int, status: HostStatus }

pub fn summarize(name: Str, host: Host) -> HostSummary {
  status: HostStatus = if not host.is_marked() {
    :in_service
  } else if host.used_mib > 0 {
    :emptying
  } else {
    :empty
  }

  HostSummary { name, memory_mib: host.memory_mib, used_mib: host.used_mib, status }
}
