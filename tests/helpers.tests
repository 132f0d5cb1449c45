import hexdump { Address, Dump, Run }

pub fn run(address: Address, bytes: [u8]) -> Run { Run { address, bytes: copy bytes } }

pub fn is_undamaged(dump: Dump) -> Bool {
  dump.gaps.is_empty()
    and dump.mismatches.is_empty()
    and dump.conflicts.is_empty()
    and dump.unread_lines.is_empty()
}

// Whether a dump is exactly one run, with no damage reported.
pub fn is_only(dump: Dump, address: Address, bytes: [u8]) -> Bool {
  dump.runs == [run(address, bytes)] and is_undamaged(dump)
}
