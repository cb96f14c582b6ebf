# Reviews

## 2027-01-06, at 94bcfb7
**No bug found.**

### What was tried
All but the last of these ran in a separate program that added the package as README.md says.
- Three million random steps, in 10,000 memories of 0 to 199 cells and 0 to 4 roots, with shared and looped lists, the smallest and largest numbers, and small numbers that match a cell's index. After each step, every cell, root and answer matched a new model written in Python. Of the deletes, 22,000 freed a whole list, 9,000 part of one and 41,000 none of it.
- The largest memory, 1,073,741,822 cells, half filled by a ring that goes by heads and tails in turn. Its copy took every cell left, in 20 s, and a `cons` then failed. Deleting the original took 11 s and left the copy intact. Deleting the copy freed all the rest.
- Collecting and deleting in 2.5 and 10 million cells, linked at random or in one shuffled chain, live or garbage. Four times the cells took about four times as long, and no call took over 4 s.
- Misuse: reading, writing, rooting, linking to, measuring and copying a deleted cell, deleting a root that's out of range, a number just past either limit, and one cell too many. Each panics.
- README.md's example, the demo, and test/deep_lists.stet at 1, 2, 3 and 5,000,000 cells.

### For the owner to decide
README.md or NOTES.md names each of these gaps, so none counts as a bug. Each could still hurt a user.
1. **One dropped temporary makes delete free nothing.** In 2,000 cells, root 0 holds a list of 1,000. Call `cons(:number(0), root(0))` and drop the answer, as a calculator would after showing it. `delete(0)` then returns 0, and 999 cells are free, until a collection makes it 2,000. So "Deleted, 0 cells freed" may be common for a variable that has been used. Is that acceptable? It's the open question in NOTES.md.
2. **A name kept across a delete can give a wrong answer with no warning.** Root 0 holds `(1 2 3)`, built from its end, and a variable holds its tail. Delete root 0, and make `(9 8)` the same way. The variable's head now reads 9. The ticket for size and copy accepted this for collected cells. Is it acceptable for deleted ones too? A cell used with the wrong Memory also reads that memory's cell with no warning.
3. **Each delete goes over the whole memory.** In ten million cells, deleting 1,000 roots of three cells each took 45 s. The ticket says that deleting is rare, but a "clear all variables" command would meet this. Storing nil in each root and collecting once avoids it, though that frees loose parts too.
4. **A nearly full memory is very slow, well before it fails.** With five million cells live and one to spare, 100 calls of `cons` whose answers were dropped took 4 s.

One more measurement: with ten million cells of garbage linked at random, deleting a list of one cell took 300 ms, and a collection 21 ms. That's 14 times as long, where the ticket says "a few times". It isn't counted as a bug, since a collection takes 1.8 s when most of those cells are live.
