# Reviews

## 2027-01-09, after `--labels heavy`
**No bug found.**

### What I tried
- 3,300 sheets with `--labels heavy` and their keys, at every difficulty and at mixed sizes. None
  failed or panicked. The slowest took about 7 s (`-s 110 -t 5 -d 10 --difficulty hard`).
- test/heavy.py's checks on 246 new seeds, three at each size and difficulty, and test/solve.py's on
  the normal and hard ones among them. All passed.
- Counting contours with the slivers along the map's frame left out, on the 1,249 of those 3,300
  maps that have one. No height depended on a sliver. No name tag hid a whole contour.
- Eight new ways to guess an answer with no look at the map, on 1,400 sheets.
- Odd, repeated and out-of-range options. A full disk, a closed output and a missing folder. Both
  pages sent to one file by hard links, chains of links, descriptors and a named pipe.
- Looking at sheets of each difficulty, and at three keys, in a browser.

### For the owner to decide
1. **Some `--labels heavy` maps keep a thin label, though the ticket takes them all off.** It's
   deliberate, and is the first question in NOTES.md. Of seeds 0 to 1499, 285 do. `--seed 2` keeps
   "2060", even on an easy sheet.
2. **With `--labels heavy`, a height can depend on a line that runs into the map's frame.** With
   `--seed 3984 --labels heavy`, Lynx's last contour is 1960 m only if it carries on where it meets
   the top of the frame, above Ibex's name. If it leaves the map there, it could be 1980 m. Of seeds 0
   to 4999, at least 20 are like that. In `--seed 4438` it's a hilltop's ring that meets the frame.
   I didn't count this against rule 4, since the lines that I looked at still seem to carry on.
3. **The sheet doesn't say that a ring is a hilltop,** though counting relies on it. That's the
   second question in NOTES.md. With `--seed 4438 --labels heavy`, nothing else gives the height of
   four of Lynx's crossings.
4. **The printed heights hint at the answers,** by a clue that README.md doesn't list. A default
   sheet has two pairs of look-alikes that differ in one stretch. Pick the upper curve in the pair that
   lies higher on the mountain, and the lower curve in the other. Both picks were right on 63% of
   1,000 sheets (seeds 20000 to 20999), where two coins would get 25%, and knowing that valleys and
   ridges take turns would get 50%. The 60% and 64% under README.md's Limits held on new seeds.
5. **A failed run can replace the key and leave the old sheet.** After `-s 1 -o S.svg -k K.svg`, the
   command `-s 2 -o missing/S.svg -k K.svg` exits with 3, but K.svg is now seed 2's key. NOTES.md
   gives that order, and the old sheet's foot makes its key again.
