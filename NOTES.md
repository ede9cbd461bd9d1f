# Notes

## Open questions
- **Does "mistake a valley for a ridge" cover the opposite mistake too?** It's one confusion, so
  decoys make it both ways, and the key says which.
- **What is "detail that the map doesn't show"?** It's taken to be anything but the heights of the
  contours that a trail crosses, in order. A decoy that differs from a trail only between two
  contours, or only in how far apart its crossings are, is discarded.

## Rules that must always hold
1. Contours never cross or touch.
2. Neighboring contours differ by one fixed interval, or are at the same height. None is skipped.
3. Each trail matches exactly one profile by the contours that it crosses, and the key names that one.
4. I can rule out every decoy from what's printed. I never have to guess a contour's height, or
   whether a line just reaches a contour or just misses it.
5. The key links every crossing on the map to the same crossing on the right profile.
6. The sheet doesn't give the answers away.
7. The same seed and options make the same puzzle, so I can print its key later.
