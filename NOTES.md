# Notes

## Rules that must always hold
1. After marking, every link is exactly as it was, even where lists share cells or loop back on themselves.
2. A collection keeps precisely the cells that a plain search with a stack reaches from the roots, and frees all the rest.
3. A live cell is never handed out again.
4. A caller is told that the cells have run out only when there's too little garbage to make room.
5. Between calls, no flag is set, no root or cell in use links to a free cell, and the free list has each free cell once.
6. A copy has exactly the shape and the numbers of its original, sharing and loops included, and has no cell in common with anything that was live.
7. After a size or a copy, even one that fails, the original and every live cell hold exactly what they did before.
8. After a delete, the free count has gone up by exactly the number that it returned.
9. Delete isn't a collection: every cell in use that it doesn't free holds what it did, it frees none outside the list, and no other root changes.
10. A collection, a size, a copy and a delete use two bits in each cell, a handful of variables, and no recursion. A cell takes eight bytes, and only a copy needs any to be free.
11. On a list nested several million deep, each of those calls takes seconds at most. A collection's time grows linearly with the heap, and a delete may take a few times as long as a collection in which the same cells are live. Apart from any collection, the time of a size or a copy grows linearly with the size of the value, and not with the memory or the number of roots.

## Other rules
- The number of roots is fixed when the memory is made.
- A memory may have no cells, or no roots.
- A copy collects once at most.
