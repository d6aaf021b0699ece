# Notes

## Rules that must always hold
1. Turning or mirroring a part and its marks together never changes the finding or the comparison.
2. Touching marks of one kind count as one flaw.
3. Rates always include the clean parts inspected.
4. No cavity is blamed on fewer parts than the minimum sample.
5. A cavity isn't blamed for what a bad batch did, nor a batch for a bad cavity. With two or more cavities, a batch is never blamed for a flaw that it has in only one.
6. A flaw is never said to follow every part while a cavity or batch stands out, high or low, or while a cavity flares in a batch.
7. The new reader sees the same cells as the C reader, and a damaged map is refused and never counted.
8. A flaw is never called better while any cavity is worse, even within a set-apart batch, or while a cavity is doubtful within such a batch, or while a cavity that had it on two or more parts before lacks the minimum sample after.
9. No ignored cell is in a spot or shows a mark, and no mark outside the areas is lost. Ignoring an area never adds to a part's flaws.
10. Evenly spread strays that each cover under a quarter of the grid get spots no more often than if their level were the plain mean of the grid's cells that are too low for a spot.

## Other rules

### Files and sheets
- A cell holds one kind of mark. A name has up to 255 bytes and no ASCII space, and in a sheet no space of any kind.
- `report`, `compare`, `show` and `verify` refuse an empty input on reaching it, and name it. `pack` refuses a sheet that has no maps.
- `report` and `compare` print nothing if any map is damaged. `show` prints the maps before it.
- If `show` has printed a map and then stops on input that's refused or can't be read, its output ends with the line `incomplete`. `pack` refuses that line, so `show a.dm | pack - -o a.dm` leaves a damaged file alone.
- `pack` changes no file if it refuses its sheet. It refuses to overwrite that sheet, whether it's named or redirected to standard input, but it can't tell where a pipe's text came from.

### Flaws and spots
- Marks that meet only at a corner touch, so a diagonal scratch is one flaw.
- A spot is a peak in one kind's combined map that's on two or more parts and more than stray marks explain, with the touching cells that are too and that reach a quarter of its height.
- Higher peaks go first. The cells that can be reached from a spot without climbing are its slope, and are in no spot. A peak whose spot would spread onto such a slope needs a cell with more flaws of its own than strays explain, and twice as many as each cell around the spot but one. A cell's own flaws are those that cover it and no higher cell.
- The level of stray marks is at least what the typical cell has from flaws that cover under a quarter of the grid, and is never under the cleanest cell's count. A larger flaw adds nothing to it if it covers a quarter of the grid in cells that have five or more marks, and more than strays explain.
- A lone mark touches no other of its kind. The part's cells are those with at least a quarter of the lone marks that the typical cell with any has. A spot also has to be more than strays explain on a grid of just those cells, if three things hold. A chain of them spans over half of the grid's width and height. More cells have no lone mark than chance explains. And outside any one square of 5 by 5, the part's cells with two or more lone marks outnumber the other cells with any, by a quarter of all the cells with any.
- A flaw counts at each spot that it covers a cell of. A kind's other flaws are judged together, as "in no one spot", or listed as strays if only one part has them.
- A rate counts parts, so a part with two flaws at a spot counts once.

### Verdicts
- A cavity is compared with the other cavities in the batches that they shared, and a batch with the other batches in each cavity. Both rates are weighted across those batches or cavities.
- It *stands out* with at least twice the others' rate, or a rate at least 25 percentage points above theirs, and a chance of at most 1% (divided among the cavities, or among the batches) that luck did it. Exactly twice and exactly 25 count. It stands out as low if the others stand out from it by the same bar.
- To be blamed, it has to stand out in that comparison, with the minimum sample on both sides, and have the flaw on two or more parts. Several can be blamed for one flaw, as when three cavities have it on every part and a fourth on none.
- A cavity *leads* a batch if it stands out from the other cavities on that batch's parts alone, with the chance divided among all the survey's cavities and no minimum sample. In a survey of two or more cavities, it also leads a batch if no other cavity has the flaw in that batch.
- A batch that would be blamed is compared again without its leading cavities' parts, in any batch. It's *withheld* unless it still passes, with the minimum sample, the flaw on two parts and the chance divided among all the survey's batches. A batch that has too few parts to begin with is never withheld. Printed rates and maps count all of a withheld batch's parts.
- If nothing is blamed, the flaw is undecided for the first of these that there are: those that stand out on too few parts, apart from withheld batches; the withheld batches and their leading cavities; those that stand out overall but not in the comparison above, as when a cavity had a batch to itself.
- "Every part" means that no cavity or batch stands out as high or low, either overall or in the comparison above, even by a single flaw. The flaw has to show in each cavity that has the minimum sample, and in two or more cavities and two or more batches that made most of the parts. Otherwise there's "no clear pattern". Both of those verdicts need the minimum sample outside the largest cavity, and outside the largest batch. Without that, the flaw is undecided.
- After a finding's rates, each withheld batch has an "isn't blamed" line that names its leading cavities. Then, under a "follows" verdict, so has each cavity or batch that "too few parts to compare" would otherwise have named, with its overall rate.
- A cavity *flares* in a batch if it has the flaw on two or more parts there, and stands out high from the other cavities on that batch's parts alone. There's no minimum sample, and the chance is divided among all the survey's pairs of cavity and batch that have parts. A flare blames nothing, and only turns "every part" into "no clear pattern". Under any verdict it adds a line after the "isn't blamed" lines, unless the verdict or one of those names its cavity. Flares go by cavity and then by batch, each as first seen.
- Cavities are named before batches, each in the order first seen.
- A side of more than 32 cells is drawn only as far as 2 cells beyond the flaw's marks.

### Ignoring an area
- An area's numbers are ASCII digits, with no sign or space. A malformed area, a 0 or a backward range exits with 2.
- An area that reaches beyond the upright grid, by however large a number, exits with 1, and so do areas that leave no cell. That's checked once all the input is read, so a file that's refused is reported first.
- Marks that touch on the part stay one flaw, even if only ignored marks join them. Its size, spots and maps come from its remaining marks. A spot doesn't reach across an area, so such a flaw can count at a spot on each side.
- In the rules for spots and stray marks, the grid is just the remaining cells. That goes for the typical cell, a quarter of the grid, half of its width and height, and the number of cells that the chance is divided among. Maps are cropped by the whole grid's sides.
- Each area has its own "Ignoring" line after the minimum sample's, even if it repeats another. A range of one, such as `3-3`, reads as "column 3".

### Comparing before and after
- `compare` reads its two files as `report BEFORE AFTER` does, and takes that report's flaws, spots, numbering and strays. So a flaw that's on one part of each file recurs.
- Each file is judged alone on those flaws, among just its own cavities and batches, which its verdict names in the order that it first has them. A batch that either verdict blames is set apart in both files. One that's withheld, or named in an undecided verdict, isn't.
- The comparisons are: all cavities without the set-apart parts, with the chance undivided; each cavity without them, with the chance divided among the two files' cavities; each set-apart batch, with the chance divided among the two files' batches; and each cavity within each set-apart batch, with the chance divided among the two files' pairs of cavity and batch that have parts. A name or a pair that's in both files counts once.
- A comparison sets each cavity's parts after against its own before, weighted as above. It has too few parts unless both sides have the minimum sample in the cavities that have parts on both. Otherwise it's better if before has the flaw on two or more parts and stands out from after, worse the other way round, and else shows no clear change. Those two or more parts may be in cavities that ran on one side only.
- A flaw's result is the first that fits: mixed, if one comparison is better and another worse; worse, if any is; undecided; better, if any is; no clear change. It's undecided if a comparison with too few parts has the flaw on two or more, before and after together, or if a cavity had it on two or more parts before and lacks the minimum sample after. Both of that cavity's counts include set-apart parts.
- A cavity within a set-apart batch counts only if it's worse or doubtful, so it never makes a flaw better. It's *doubtful* if it lacks the minimum sample there before or after, has the flaw on two or more parts there after, and had no parts there before or now has at least twice its earlier rate or at least 25 points more. Chance plays no part. A doubtful cavity turns a flaw that would be better into undecided, and only then does it get a line.
- The before and after lines count the whole file, and add its verdict if the flaw is on two or more of its parts. Every cavity has a line, and then each set-apart batch, as first seen in the two files. The lines of cavities within such a batch come last, by cavity and then by batch. A line counts all of its comparison's parts, even in cavities that ran on one side only.
- Each flaw has a pair of maps for the whole files, and then one for each line that's better or worse, in the lines' order and however many there are. They're all cropped alike, to both files' marks. A pair that's wider than the report's 100 columns has after below before.
