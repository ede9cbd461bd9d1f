# Notes

## Open questions
None.

## Rules that must always hold
1. Contours never cross or touch, at the width that they're drawn.
2. Neighboring contours differ by one fixed interval, or are at the same height. None is skipped.
3. Each trail matches exactly one profile by the contours that it crosses, and the key names that one.
   On a hard sheet, nothing about a profile shows how high it lies, so the match is by ups and downs
   alone, and never by the ends alone. There, no two profiles cross the same contours once one is
   raised or lowered by any number of intervals.
4. I can rule out every decoy from what's printed. I never have to guess a contour's height, or
   whether a line just reaches a contour or just misses it. I need to know nothing about rings that
   the sheet doesn't say. Nor do I have to guess whether a line at the frame carries on, within
   README.md's limit.
5. The key links every crossing on the map to the same crossing on the right profile.
6. The sheet doesn't give the answers away, even by an easy sheet's help. That's about what a pupil
   sees at a glance, and not what measuring finds.
7. The same seed and size make the same puzzle, with the same answers and check code, whether the
   sheet is easy or normal, and whatever `--labels` says. So do the same seed and size on a hard
   sheet, which has a puzzle of its own. No change to the program may alter a puzzle or its code,
   unless a ticket asks for that. So one key marks all those sheets, and I can print it later.
8. No inverted decoy is more than 100 m from its true walk, with both taken in the same direction.
   Exactly 100 m is allowed, and a plain reversal isn't limited.
9. The command at a page's foot makes that very puzzle, or refuses and writes nothing.
10. A run that fails never leaves me one puzzle's sheet beside another's key. If either page can't be
    written, both named files are as they were, within README.md's limit.

## Other rules
**The map**
- The map has no closed hollows and no loops too small to make out.
- At least half a pixel (0.13 mm) of paper shows between two contours, and between two parts of one
  that are more than 4 pixels apart along it. Nearer parts are a bend, whose ink may overlap.
  As much shows between a contour and the mark at a trail's start or finish.
- Each band of an easy map has one flat tint, even under a label. The tints run from the map's lowest
  band to its highest, so two maps' tints don't compare. Its contours and labels are a darker brown,
  to stand out from the darkest tint. Its dots are solid black.
- Changing `--trails` or `--decoys` may change the map too. A seed's hard puzzle has a mountain of its
  own, so its normal sheet and key are no help with it.

**Counting contours, with `--labels heavy`**
- To count, a pupil uses the labels, the interval, which lines are heavy, and that a closed ring is a
  hilltop. If that leaves a crossed contour's height in doubt, a crossed thin contour keeps one label.
  Neighboring tints are too alike to count by, so an easy map has the normal map's labels.
- Lines at the frame only ever add to those labels, even if one of them could then be spared, as with
  `--seed 424`. A ring that runs into the frame isn't counted as closed, and a line that's nowhere
  clear of the frame isn't counted at all, as with `--seed 5685`.

**Trails and profiles**
- Every trail is 2 km long, and a sheet's profiles share one scale, so size is no clue.
- A profile's lines are heavy where the map's are, except on a hard sheet.
- Trails don't meet. Each has at least seven crossings, counting repeats of one contour, and crosses
  at least one valley or ridge.
- A dip or a rise only counts as a valley or a ridge if it's away from the trail's bends, and a
  straight shortcut between the crossings on either side would dip or rise too, by at least 2 m.
  A pass counts too, as whichever the walk makes it look like.
- A hilltop is a ridge in all these rules, and takes a ridge's turn. Only the key tells them apart, by
  "hilltop" and "a hilltop read as a hollow". It goes by the ring as it was traced, even at the frame.

**Decoys**
- "Detail that the map doesn't show" is anything but the heights of the contours that a trail
  crosses, in order. A decoy that differs from a trail only between two contours, or only in how far
  apart its crossings are, is discarded.
- Each trail gets one decoy before any gets a second. If there are any, at least one inverts a
  landform. A coin picks a valley or a ridge for the first, before the two take turns.
- On a hard sheet, a trail's first decoy is the inverted one that has its ends, and any second one is
  reversed.
- When a trail has two decoys, the reversed one is made from the other decoy half the time, so that
  comparing the three doesn't reveal the true one.

**The pages and their files**
- The key's shading runs from one end of a trail's mirrored part to the other, and its name is written
  above it. No sheet has either.
- An easy or hard page has its difficulty after its title, and in its foot. An easy key is otherwise
  the normal key.
- A foot has the seed, the trails and the decoys, then any `--difficulty`, then any `--labels heavy`,
  and then the code.
- The check code covers each contour's height and points, the trails in their order, and each
  profile's heights and letter. Places count to a hundredth of a pixel, and heights to a centimeter.
  The seed and the difficulty don't count. Nor do the trails' names and colors, or where the labels
  sit.
- With `--check`, a seed that gives no fair puzzle still exits with 1, and writes nothing.
- Both pages replace an existing file, and they can't go to the same file or pipe, even by a link or
  by redirecting the output.
- With two files, the key takes its place first. If just one page goes to a file, it takes its place
  once the other has been printed. A page counts as printed when a pipe has taken all of it, whether
  or not it's read. So `-s 2 -k key.svg | head -c 10` exits with 0 and saves the key. Only a pipe that
  closes before it has taken the whole page means no file.
