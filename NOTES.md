# Notes

## Open questions
- The spec doesn't say what a number is. Here it's a 30-bit integer, which fits in a link. A calculator that wants fractions has to keep the digits and the exponent in a cell's two links. Is that enough?
- Should a name that a program kept for a collected cell always be refused? Here it's refused only while the cell is free. Once the cell is handed out again, which may be by the same `cons`, the old name silently means the new cell, so a program that forgets a root gets a wrong list and no error. A cell from another memory is mistaken in the same way. To tell them apart, each cell would need a count of its uses, which is more than the spec's couple of bits. The other way is to refuse every name from before the last collection, even a live cell's, so that programs have to read their cells from the roots again after each `cons`.

## Rules that must always hold
1. After marking, every link is exactly as it was, even where lists share cells or loop back on themselves.
2. A collection keeps precisely the cells that a plain search with a stack reaches from the roots, and frees all the rest.
3. A live cell is never handed out again.
4. I'm told that the cells have run out only when there's no garbage left to make room.
5. A collection works with memory full: it uses two bits in each cell and a handful of variables, and no recursion.
6. A collection's time grows linearly with the heap, and a list nested several million deep takes seconds at most.
7. Between calls, no flag is set, no root or cell in use links to a free cell, and the free list has each free cell once.

## Other rules
- The number of roots is fixed when the memory is made, and a root's number that's out of range panics.
- A memory may have no cells, or no roots.
