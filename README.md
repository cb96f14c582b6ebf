# stackless
This package allocates and collects the lists of a pocket calculator that keeps them in a fixed array of cells. Each cell has two links, which are its head and its tail. When the cells run out, the package finds those that your program can no longer reach, and hands them out again. It can also measure, copy and delete a list, even one that shares cells or loops back on itself.

A calculator whose memory is full has no room for a stack, so none of this uses one, however deep a list is. The collector marks the cells to keep by the Deutsch-Schorr-Waite method, which turns each link around on the way down and puts it right on the way up. A sweep then gathers the unmarked cells into a free list.

## Getting started
Add the package to your project with `stet add DIR calculator/stackless`, where DIR is this folder.

Make a `Memory`, build lists in it with `cons`, and store each list that you want to keep in a *root*. The roots are numbered slots, such as the calculator's variables. This program keeps one list, while it makes and drops far more cells than the memory has.

```stet
import calculator/stackless { Memory }

fn main() {
  var memory = Memory(cell_count: 100, root_count: 1)

  // Build the list (1 2 3) in root 0, from its end.
  for number in reverse 1..=3 {
    cell = memory.cons(:number(number), memory.root(0))
    memory.set_root(0, :cell(cell))
  }

  // No root leads to these cells, so `cons` takes them back whenever it runs out.
  for number in 0..1000 { _ = memory.cons(:number(number), :nil) }

  // The list is still there.
  var rest = memory.root(0)
  while rest is :cell(cell) {
    if memory.head(cell) is :number(number) { Console.print("{number}") }
    rest = memory.tail(cell)
  }

  memory.collect()
  Console.print("{memory.free_count()} cells are free")
}
```

It prints this:

```text
1
2
3
97 cells are free
```

**Only roots keep cells alive, and your variables don't.** `cons`, `copy`, `reserve` and `collect` may each free any cell that no root leads to, and `copy` and `reserve` do so even when they fail. So before you call one, store the cells that you still need in a root, or in a cell that a root leads to. The values that you pass to a `cons` or a `copy` are safe during that call. Like any new cell, a copy is garbage until a root leads to it.

A *loose part* is a list that you still need, but that no root leads to yet. To build from several loose parts, call `reserve` once for them all, before you make the first.

demo/main.stet is a longer example. In this folder, you can build and run it with `stet build demo/main.stet -o tmp/demo && tmp/demo`.

## Calls
A head, a tail or a root holds a `Value`, which is `:nil`, `:number(n)` or `:cell(cell)`. A number is an integer from -536,870,912 to 536,870,911, which covers an eight-digit display. One outside that range panics, so test a result with `Number.of(n)`. A cell takes eight bytes, the collector's two bits included, and there can be up to 1,073,741,822 of them.

| Call | What it does |
|-|-|
| `Memory(cell_count, root_count)` | It makes the cells, all free, and the roots, which are numbered from 0 and hold nil. |
| `cons(head, tail)` | It hands out a cell that holds the two values. If none is free it collects first, and keeps those values. It fails with `OutOfCells` if that frees nothing. |
| `head(cell)`, `tail(cell)`, `root(slot)` | Each reads a value. |
| `set_head(cell, value)`, `set_tail(cell, value)`, `set_root(slot, value)` | Each stores a value. Lists may share cells, and loop. |
| `size(value)` | It counts the different cells that the value leads to, its own included. Nil and numbers have size 0. It never collects, works with memory full, and leaves everything as it was. It borrows the collector's bits meanwhile, so it needs a memory that it may edit. |
| `copy(value)` | It makes a value of the same shape, sharing and loops included, that has no cell in common with the original. It takes exactly `size(value)` cells, the lowest free ones. If too few are free it collects first, and keeps its value. It fails with `OutOfCells` if too few are free even then, and has taken none. Nil or a number is its own copy, which never collects or fails. |
| `reserve(count)` | It collects if it has to, so that the next `count` cells can go to any mix of `cons` and `copy` without collecting. It fails with `OutOfCells` if too few are free even then. |
| `collect()` | It frees every cell that the roots don't lead to. No cell moves. |
| `delete(slot)` | It stores nil in the root, frees the cells of the list that it held, and returns how many it freed, counting each once. Nil or a number gives 0. It isn't a collection: every other cell in use stays as it is, whether or not a root leads to it. It may keep some of the list, as [Limits](#limits) explains. It works with memory full, and never fails. |
| `free_count()`, `cell_count()`, `root_count()` | They count the free cells, all the cells and the roots. |
| `is_in_use(cell)`, `can_store(value)` | They say whether a cell is handed out, and whether a value is anything but a link to one that isn't. |

## Limits
**`delete` keeps, and doesn't count, each cell that another root or any cell in use outside the list leads to.** So of two roots that hold the same list, deleting the first returns 0, and deleting the second frees it. Garbage keeps cells too, since it can't be told from a part that you're still building. If you drop the first item of `(1 2 3)` by storing the list's tail in the root, the dropped cell still links to the other two, and a delete returns 0. The same goes for an item that you cut from the middle, which keeps the items after it. So collect before you delete, when you have no loose parts in hand.

**A freed cell's name may come to mean a new cell.** Using a cell that was collected or deleted panics only until it's handed out again, and the very `cons` or `copy` that collects it may do that. So don't count on the panic, or on `is_in_use`, to tell you that a cell was lost, and drop your names for a list's cells when you delete it. Nested calls of `cons` need `reserve` first. Without it, the call that makes `(2)` for `((1) 2)` may collect `(1)` and take its cell, and you silently get `((2) 2)`.

**Each `delete` goes over the whole memory,** however short its list is. To clear many roots, store nil in them and collect once.

**A `delete` can take much longer than collecting garbage does.** It follows the links of every cell in use, garbage included, so it takes a few times as long as a collection in which all those cells are live. Among ten million cells of scattered garbage, a delete took 0.4 to 0.6 s, where collecting them took 0.04 s. If you don't need the count and have no loose parts in hand, store nil in the root and collect instead.

**A nearly full memory is slow,** because each collection frees so few cells that the next comes soon. In five million cells, twenty million calls of `cons` whose answers were dropped took 0.3 s with half of the cells live, 2 s with 90% and 21 s with 99%. If you can, give a memory about twice as many cells as will be live at once.

**A cell's name doesn't say which memory it came from.** In another memory it means the cell at the same index, so use it only with its own.

## Speed
A collection takes time in proportion to the cells and the roots. On one core, with a list of five million cells among half as much garbage, it took about 40 ms, whether the list was nested, flat, shared or looped. With the cells shuffled, so that every step misses the cache, it took 1.2 s. To measure it yourself, run `stet build test/deep_lists.stet -o tmp/deep && tmp/deep 5000000`.

Apart from any collection, `size` and `copy` take time in proportion to the value's cells, however large the memory is and however many roots it has. For those lists of five million, a size took about 80 ms and a copy 200 ms, or 3.4 s and 7 s with the cells shuffled. A million sizes and copies of `(1 2 3)`, in ten million cells, took 150 ms in all. A copy uses Robson's method, which copier.stet describes.

Deleting one of those lists of five million, in ten million cells, took 70 to 180 ms, or up to 3 s with the cells shuffled.

## What's proved
A value's cells are those that you can get to from it by `head` and `tail`. A cell is *live* if you can get to it from a root, or from a value passed to the `cons` or `copy` that's running. Any other cell in use is *garbage*. The live cells are proved to be just those that a plain search with a stack reaches (search.stet).

These rules hold for every Memory, however its lists share cells or loop:

- **After marking, every link is exactly as it was,** and the marked cells are those that the plain search reaches.
- **A collection keeps precisely the live cells,** with their places and contents, frees all the rest, and leaves the roots alone. That goes for `collect`, and for a `cons` or a `reserve` that collects.
- **A live cell is never handed out again.** `cons` hands out the lowest free cell, which then holds the two values that it was given. If a cell was free already, it doesn't collect, and changes no other cell.
- **`OutOfCells` comes exactly when collecting can't help.** `cons` fails just when every cell is live, and then changes nothing. `reserve` fails just when the free cells and the garbage together are too few, and has then collected. If it succeeds, enough cells are free, and if there were enough already, it changes nothing.
- **`size` counts each of a value's cells once,** and leaves the Memory bit for bit as it was.
- **A copy has exactly the shape and the numbers of its original.** Each of the original's cells has a twin of its own, which wasn't live. The twin holds the same nils and numbers, and links to the twin of each cell that the original links to. The copy takes no cells but the twins, and they're the lowest free ones. Nil or a number comes back as it is, and nothing changes.
- **After a copy, even one that fails, the original, the roots and every live cell hold what they did.** If enough cells were free, it succeeds, and the garbage is untouched too. Otherwise it frees all the garbage. It fails just when the free cells and the garbage together are too few, and has then done nothing but collect.
- **`delete` frees just those of the list's cells that nothing else leads to,** in the sense given under [Limits](#limits). If nothing else leads to any of them, it returns the list's size.
- **`delete` stores nil in its root, and changes no other.** It frees no cell outside the list, and every cell still in use holds what it did.
- **The free count goes up by exactly the number that `delete` returns.** That's 0 for nil or a number, and then no cell changes.
- **Between calls,** none of the collector's bits is set, no root or cell in use links to a free cell, and the free list has each free cell once, `free_count()` of them in all. A new Memory is all free.
- **A collection, a size, a copy and a delete always end.**
- `set_head`, `set_tail` and `set_root` change the one place that they name, and nothing else.
- Every value reads back as it was stored, and no number can be mistaken for a link, for a free cell or for one of the collector's bits.
- Reading, storing, `cons`, `size`, `copy`, `delete`, `reserve` and `collect` never panic if they're given cells that are in use and roots that exist. That rules out running out of stack, however deep a list is. Nor is any size of Memory refused, up to the limit above, if the machine has room for it.

The compiler also checks that `cons`, `size`, `copy`, `delete`, `reserve` and `collect` allocate no memory.

The proofs stop at the package's calls. They don't show that your program roots the cells that it still needs. They don't show that your numbers fit: `:number(n)` panics if n is out of range, before the call begins. Nor do they say how long a call takes.

## What's checked on every call
A call panics if it's asked to read, write, link to, measure or copy a cell that isn't in use, or is given a root that's out of range. Tests try each of those refusals.

## What's only tested
- **Time grows linearly, and a list several million deep takes seconds at most.** Seven shapes of list have to be collected with every link intact, within a second at half a million cells and within ten at five million. There are 100,000 roots, which first all hold the whole list, and then hold pieces of it, nil and numbers. Reserving and handing out the freed cells, one at a time, has the same limits.
- **The time of a size or a copy grows with the value alone.** The same lists have to be measured and copied within those limits, or three times those for the shuffled one. A million sizes and copies of a short list in ten million cells have five seconds, with one root and with a million.
- **A delete takes seconds at most.** The same lists have to be deleted beside a copy of them, within the limits that a copy has: while other roots hold them, while a loose cell does, and when nothing does.
- **A cell takes eight bytes, and nothing else is set aside.** A million cells have to be made, filled and collected in eight million bytes and 64 KB. The same limit holds for measuring and copying a list that fills half of them, and for deleting one that fills them all.

Tests also check the proved rules against a second search and a model, which share nothing with the claims: on every way to link up to four cells, on random heaps of up to a thousand, and after each step of random runs of calls.

## Where things are
- stackless.stet has the calls and their claims. The claims' words are defined in terms.stet, live.stet, twins.stet and sharing.stet, and rest on the plain search in search.stet.
- layout.stet says how a cell is stored, collector.stet marks and sweeps, and copier.stet copies.
- proofs/ has the lemmas, and proved.stet shows that no valid call is refused.
- The tests are in the .tests files, most of which are in tests/. The scripts that time the calls are in test/.

To check a change, run `stet prove --thorough` and then `stet test --thorough --scripts`.
