// What the programs in test/ and bench/ share. They can't import a .tests file.
import runtime
import tasks

pub fn check(holds: Bool, rule: Str) {
  if holds { return }
  Log.line("broken: {rule}")  // An optimized build's panic wouldn't print it.
  panic("a rule is broken")
}

pub fn megabytes_in_use() -> Int {
  _ = tasks.sleep(100ms)  // The runtime only samples this now and then.
  (runtime.read(:memory) else panic("the runtime reports its memory")) / 1_000_000
}
