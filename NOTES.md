# Notes

## Open questions
- **What should delete do when something else still links into the list?** The ticket frees "the cells of the list", and also leaves every other root and every other cell in use as it was. If one of those leads into the list, doing both would leave it linked to a free cell, against rules 3 and 7. So delete keeps the shared cells, frees the rest, and counts only those. Old garbage that links into the list keeps cells too, since it can't be told from a loose part. The calculator may therefore say "0 cells freed" of a long list, and a later collection frees whatever no root leads to.

## Rules that must always hold
1. After marking, every link is exactly as it was, even where lists share cells or loop back on themselves.
2. A collection keeps precisely the cells that a plain search with a stack reaches from the roots, and frees all the rest.
3. A live cell is never handed out again.
4. I'm told that the cells have run out only when there's no garbage left to make room.
5. A collection works with memory full: it uses two bits in each cell and a handful of variables, and no recursion.
6. A collection's time grows linearly with the heap, and a list nested several million deep takes seconds at most.
7. Between calls, no flag is set, no root or cell in use links to a free cell, and the free list has each free cell once.
8. A copy has exactly the shape and the numbers of its original, sharing and loops included, and has no cell in common with anything that was live.
9. After a size or a copy, even one that fails, the original and every live cell hold exactly what they did before.
10. Size and copy have the collector's means and no more: two bits in each cell, a handful of variables, and no recursion. A cell still takes eight bytes.
11. Apart from any collection, their time grows linearly with the size of the value, and not with the memory or the number of roots. A list nested several million deep takes seconds at most.
12. After a delete, the free count has gone up by exactly the number that it returned.
13. Delete isn't a collection: every cell in use that it doesn't free holds what it did, it frees none outside the list, and no other root changes.
14. Delete has the collector's means and no more. It may take a few times as long as a collection, and a list nested several million deep takes seconds at most.

## Other rules
- The number of roots is fixed when the memory is made, and a root's number that's out of range panics.
- A memory may have no cells, or no roots.
- Size counts each cell that a value leads to once. It never collects, and works with memory full.
- A copy takes exactly as many cells as size counts, and they're the lowest free ones.
- Copy collects only if too few cells are free, and then once, keeping the value as well as the roots. If too few are free even then, it fails with `OutOfCells` and has taken no cell.
- The copy of nil or of a number is that same value, and never collects or fails.
- Size and copy refuse a cell that isn't in use, and change no root.
- Delete stores nil in the root, and frees each cell of the root's list, unless another root or a cell in use outside the list leads to it. It counts each freed cell once, so nil or a number gives 0.
- Delete works with memory full, and never fails. The cells that it frees are like any other free cells, and the lowest are still taken first.
