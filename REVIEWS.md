# Reviews

## 2027-01-06, at 94bcfb7
**No bug found.**

### What was tried
All but the last of these ran in a separate program that added the package as README.md says.
- Three million random steps, in 10,000 memories of 0 to 199 cells and 0 to 4 roots, with shared and looped lists, the smallest and largest numbers, and small numbers that match a cell's index. After each step, every cell, root and answer matched a new model written in Python. Of the deletes, 22,000 freed a whole list, 9,000 part of one and 41,000 none of it.
- The largest memory, 1,073,741,822 cells, half filled by a ring that goes by heads and tails in turn. Its copy took every cell left, in 20 s, and a `cons` then failed. Deleting the original took 11 s and left the copy intact. Deleting the copy freed all the rest.
- Collecting and deleting in 2.5 and 10 million cells, linked at random or in one shuffled chain, live or garbage. Four times the cells took about four times as long, and no call took over 4 s.
- Misuse: reading, writing, rooting, linking to, measuring and copying a deleted cell, deleting a root that's out of range, a number just past either limit, and one cell too many. Each panics.
- README.md's example, the demo, and test/deep_lists.stet at 1, 2, 3 and 5,000,000 cells.

### For the owner to decide
README.md or NOTES.md names each of these gaps, so none counts as a bug. Each could still hurt a user.
1. **One dropped temporary makes delete free nothing.** In 2,000 cells, root 0 holds a list of 1,000. Call `cons(:number(0), root(0))` and drop the answer, as a calculator would after showing it. `delete(0)` then returns 0, and 999 cells are free, until a collection makes it 2,000. So "Deleted, 0 cells freed" may be common for a variable that has been used. Is that acceptable? It's the open question in NOTES.md.
2. **A name kept across a delete can give a wrong answer with no warning.** Root 0 holds `(1 2 3)`, built from its end, and a variable holds its tail. Delete root 0, and make `(9 8)` the same way. The variable's head now reads 9. The ticket for size and copy accepted this for collected cells. Is it acceptable for deleted ones too? A cell used with the wrong Memory also reads that memory's cell with no warning.
3. **Each delete goes over the whole memory.** In ten million cells, deleting 1,000 roots of three cells each took 45 s. The ticket says that deleting is rare, but a "clear all variables" command would meet this. Storing nil in each root and collecting once avoids it, though that frees loose parts too.
4. **A nearly full memory is very slow, well before it fails.** With five million cells live and one to spare, 100 calls of `cons` whose answers were dropped took 4 s.

One more measurement: with ten million cells of garbage linked at random, deleting a list of one cell took 300 ms, and a collection 21 ms. That's 14 times as long, where the ticket says "a few times". It isn't counted as a bug, since a collection takes 1.8 s when most of those cells are live.

## 2027-01-06, second review, at 8ad2c25
**No bug found.**

### What was tried
This review looked where the first didn't. All but the last of these ran in a separate program that added the package.
- A known answer in a tight memory: 3000!, as a list of 2,283 cells that's rebuilt for each product. It matched Python's in memories from 100,000 cells down to exactly 2,283, and 2,282 gave `OutOfCells`.
- Every one of the 1,073,741,824 numbers, stored in a head and in a tail, copied, collected around and read back.
- A shuffled, shared ring of a million cells at the very top of the largest memory, among a billion cells of garbage. Its copy took the last cell, and was intact after the original was deleted (7 s) and the garbage collected (4 s).
- Deleting a list of five million while five million loose cells link to its first cell, its last, each cell or half of them. Each count was right, within 0.2 s. Collecting and deleting with ten and a hundred million roots took under 0.1 s.
- A Memory kept in a record and saved for undo, then copied in, deleted from and restored. The saved one was untouched. That also ran with the stack limited to 64 KB, on lists of five million. A hundred million cells peaked at 800.2 MB.
- `reserve` at 0, at the free count, at the cell count, and above that up to 2^56. Negative counts, and a root's number of -1 or 2^32, each panic. A release and a `--dev` build gave the same answers.
- Getting around the calls: forging or changing a `Cell`, writing a Memory's fields, calling the private modules, giving Memory a format, and running a copy in a task that could be stopped halfway. None compiles.
- `stet prove deps` in that program. In a clone of the package, `stet release`, `stet test --js` and `stet test --wasm`, which leaves out eight tests. All pass.

### For the owner to decide
README.md names each of these gaps, so none counts as a bug. The first review's four still stand, and these are easier ways to meet three of them.
1. **An ordinary edit can make delete free nothing** (the first review's 1). In 2,000 cells, root 0 holds a list of 1,000. Drop its first item, by storing its tail in the root. `size` says 999, but `delete(0)` returns 0, since the dropped cell still links to the rest. Cut out the 501st item instead, and it returns 500. So the memory screen's size and "cells freed" can disagree for a variable that no other shares, until a collection has run. Is that acceptable?
2. **A nested `cons` can build the wrong list with no warning** (related to the first review's 2). In 4 cells, root 0 holds `(7)` in cell 0, and the other three are garbage. Delete root 0, and call `cons(:cell(cons(:number(1), :nil)), :cell(cons(:number(2), :nil)))`. The answer is `((2) 2)` and not `((1) 2)`, since the second inner call collects the first one's cell and takes it. Calling `reserve(3)` first, as README.md says, gives the right list. Without it, the same line usually works, and panics or goes wrong only when a collection falls between the two inner calls, so a caller's tests could easily miss it. Is README.md's warning enough?
3. **Slowness sets in long before the last spare cell** (the first review's 4). In five million cells, twenty million dropped calls of `cons` took 0.3 s with half the cells live, 1.4 s with 90% and 18 s with 99%. README.md says to leave some cells to spare, but not how many.
