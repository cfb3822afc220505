// What the service knows about hosts and the machines on them.

const name_chars = ascii_set_where(c => c is 'a'..='z' | '0'..='9' | '-' | '_' | '.')

// Names go into paths as they are, and have one spelling each.
pub type Name = Text
  where 1 <= it.size <= 100 and it[0] != '.' and it.bytes.all(c => name_chars.has(c)),
    "must be 1 to 100 of a-z, 0-9, '-', '_' and '.', and can't begin with '.'"

// An amount of memory, up to a pebibyte.
pub type Mib = Int where 1 <= it <= 1 << 30

pub data Host { memory_mib: Mib }
