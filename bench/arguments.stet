// Reads the size of the landscape, in chunks on a side, from a benchmark's only argument. If that's
// no good, it logs how to use the benchmark and returns none.
pub fn chunks_asked(program: LogLine, least: Int) -> Int? {
  if Env.args().is_empty() { return 128 }
  if Env.args() is [word] and word.to_int() is some(count) and count >= least { return count }
  Log.line("usage: {program} [CHUNKS], where CHUNKS is at least {least}")
  none
}
