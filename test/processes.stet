// Helps the scripts that measure memory.
import exec
import unix { Process }

// How many bytes the work adds to the process's peak memory.
pub fn peak_growth<E>(work: fn() fails E) -> Int {
  before = peak()
  work()
  peak() - before
}

fn peak() -> Int {
  :ok(_, _, bytes) = Process.resource_usage() else panic("the peak memory isn't known")
  bytes
}

// Checks jobs 0..count, where `fault_of` runs one and says what was wrong with it, if anything.
// Returns the script's exit code. Each job gets a process of its own, or it would be charged for
// what the allocator has kept from earlier ones. That's this script again, given the job's number.
pub fn check_each_alone<E>(count: Int, fault_of: fn(Int) -> Text? fails E) -> u8 {
  if Env.args().first()?.to_int() is some(number) {
    Console.print(fault_of(number) else "ok")
    return 0
  }

  for number in 0..count {
    verdict = exec.output("/proc/self/exe {number}")
    if verdict.trim() != "ok" {
      Log.line("job {number} failed: {verdict.trim()}")
      return 1
    }
  }

  0
}
