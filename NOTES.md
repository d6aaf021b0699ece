# Notes

## Open questions
- **Is there a format already in use?** The spec gives none, and has the builder write the C module, so the layout in c/defect_map.h is ours. Files from another tablet program would need converting.
- **What does "replaces the reader, compares cells" ask for?** We took it both ways. The command has a new reader, and `verify` compares its cells with the C reader's. `report` compares cells across parts. Packing stays in C.
- **Is the way a part was held recorded?** We assume that it's saved with the map. Marks alone can't say which way up a part was, so a wrongly recorded turn isn't noticed.
- **Do marks that meet only at a corner touch?** We say yes, so that a diagonal scratch is one flaw.
- **How much evidence is enough to blame a cavity or a batch?** The spec gives only the minimum sample. We also ask for twice the others' rate, by more than chance explains.

## Rules that must always hold
1. Turning or mirroring a part and its marks together never changes the finding.
2. Touching marks of one kind count as one flaw.
3. Rates always include the clean parts inspected.
4. No cavity is blamed on fewer parts than my minimum sample.
5. A cavity isn't blamed for what a bad batch did, nor a batch for a bad cavity.
6. The new reader sees the same cells as the C reader, and a damaged map is refused and never counted.
