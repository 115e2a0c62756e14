// The scripts in test/ are programs, so they check their answers with this and not with `expect`.

import cores
import unix { Process }

pub data Wrong { what: Text }

pub fn check(is_right: Bool, what: Str) {
  if not is_right { fail Wrong { what: "{what}, on {cores.count()} threads" } }
}

// The most bytes that the program has used so far.
pub fn peak_memory() -> Int {
  :ok(_, _, bytes) = Process.resource_usage() else panic("can't read the memory in use")
  bytes
}
