// Times a million sizes and copies of a short list in a large memory. A call that went over the
// cells, the free list or the roots would be far too slow.
import stackless { Memory }

const time_limit = 5s

type Harm = wrong_size | wrong_free_count | too_slow

fn measure(root_count: Size) {
  var memory = Memory(10_000_000, root_count)
  for number in reverse 1..=3 {
    memory.set_root(0, :cell(memory.cons(:number(number), memory.root(0))))
  }

  start = Clock.monotonic()
  for _ in 0..1_000_000 {
    if memory.size(memory.root(0)) != 3 { fail Harm.wrong_size }
    _ = memory.copy(memory.root(0))
    if Clock.monotonic() - start > time_limit { fail Harm.too_slow }
  }

  Console.print("{root_count.with_noun("root", "roots")}: {(Clock.monotonic() - start).ms()} ms")
  if memory.free_count() != 6_999_997 { fail Harm.wrong_free_count }
}

fn main() {
  measure(root_count: 1)
  measure(root_count: 1_000_000)
}
