# Notes

## Open questions
- SPEC.md gives no format for the facts or the guides. The facts are one text file, with a line for each, and the guides are HTML that opens from a folder. Does the novelist already keep her facts in some other form?
- SPEC.md doesn't say which relationships can be inferred. Close family is built in, and she can add rules of her own. One shared parent makes two people siblings, so that word covers half-siblings. Is that what she wants?
- Should a guide keep a belief that has been corrected? It does, struck out and beside its correction, since a reader who remembers it would otherwise think that the guide had missed it.

## Rules that must always hold
1. Changing a fact that's revealed later never changes a byte of an earlier guide, or its file names, or its order.
2. A false belief looks just like a true fact until the chapter that corrects it.
3. Two identities stay separate until the chapter that joins them, and are one entry from then on.
4. An inferred relationship appears only when every fact behind it has been revealed, and is still believed.
5. A guide is complete: all that has been revealed is in it, and every link leads to a page of that same guide.
6. A build replaces all the guides or none, leaves no page of an older build behind, and never deletes a file of mine.
