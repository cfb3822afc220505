// What one change may do to one row, for `State.rules`. Each function takes the row as it was and
// as it is now, which is none if it didn't exist or no longer does.
import ./fleet { Host, Machine }

pub fn keeps_memory(was: Host?, now: Host?) -> Bool {
  was is none or now is none or now?.memory_mib == was?.memory_mib
}

pub fn keeps_needs(was: Machine?, now: Machine?) -> Bool {
  (before, after) = (was else return true, now else return true)
  after.memory_mib == before.memory_mib and after.groups == before.groups
}
