# Reviews

## 2027-01-09, after `--labels heavy`
**No bug found.**

### What I tried
- 3,300 sheets with `--labels heavy` and their keys, at every difficulty and at mixed sizes. None
  failed or panicked. The slowest took about 7 s (`-s 110 -t 5 -d 10 --difficulty hard`).
- test/heavy.py's checks on 246 new seeds, three at each size and difficulty, and test/solve.py's on
  the normal and hard ones among them. All passed.
- Counting contours with the slivers along the map's frame left out, on the 1,249 of those 3,300
  maps that have one. No height depended on a sliver. No name tag hid a whole contour.
- Eight new ways to guess an answer with no look at the map, on 1,400 sheets.
- Odd, repeated and out-of-range options. A full disk, a closed output and a missing folder. Both
  pages sent to one file by hard links, chains of links, descriptors and a named pipe.
- Looking at sheets of each difficulty, and at three keys, in a browser.

### For the owner to decide
1. **Some `--labels heavy` maps keep a thin label, though the ticket takes them all off.** It's
   deliberate, and is the first question in NOTES.md. Of seeds 0 to 1499, 285 do. `--seed 2` keeps
   "2060", even on an easy sheet.
2. **With `--labels heavy`, a height can depend on a line that runs into the map's frame.** With
   `--seed 3984 --labels heavy`, Lynx's last contour is 1960 m only if it carries on where it meets
   the top of the frame, above Ibex's name. If it leaves the map there, it could be 1980 m. Of seeds 0
   to 4999, at least 20 are like that. In `--seed 4438` it's a hilltop's ring that meets the frame.
   I didn't count this against rule 4, since the lines that I looked at still seem to carry on.
3. **The sheet doesn't say that a ring is a hilltop,** though counting relies on it. That's the
   second question in NOTES.md. With `--seed 4438 --labels heavy`, nothing else gives the height of
   four of Lynx's crossings.
4. **The printed heights hint at the answers,** by a clue that README.md doesn't list. A default
   sheet has two pairs of look-alikes that differ in one stretch. Pick the upper curve in the pair that
   lies higher on the mountain, and the lower curve in the other. Both picks were right on 63% of
   1,000 sheets (seeds 20000 to 20999), where two coins would get 25%, and knowing that valleys and
   ridges take turns would get 50%. The 60% and 64% under README.md's Limits held on new seeds.
5. **A failed run can replace the key and leave the old sheet.** After `-s 1 -o S.svg -k K.svg`, the
   command `-s 2 -o missing/S.svg -k K.svg` exits with 3, but K.svg is now seed 2's key. NOTES.md
   gives that order, and the old sheet's foot makes its key again.

## 2027-01-09, a second look
**No bug found.** This looked where the review above didn't, and used the program that `stet release`
makes.

### What I tried
- About 21,000 sheets with their keys, at every size and difficulty, some with 64-bit seeds. None
  failed or panicked. The slowest took about 6 s on an idle machine.
- Measuring what could hide or be mistaken for something else, on 7,500 of them. No label covered
  another contour, and no two of a key's links met. Paper always showed where a trail crosses a
  contour and comes straight back. Every name tag was nearer to its own start than to another trail.
- The answers' letters and the mix of decoys on those 7,500. No letter or trail is favored.
- 500 mixed commands against the program from before `--labels`. Both pages had the same bytes.
- Printing both pages of seven kinds of puzzle to PDF in a browser. Each came out as one page.
- Killing 150 runs at different moments, 40 runs at once to the same files, and a limit on file size.
  No page was left cut short. A private key stayed private when it was replaced.
- Long and non-UTF-8 file names, `..` after a link, and options with one dash or a typeset one.

### For the owner to decide
1. **An old sheet's foot can give another puzzle's key, with no warning.** README.md's Limits says
   so, but not how often. Of seeds 0 to 199, 59 make a different default puzzle today than at commit
   bb7f285, whose feet have no `--check`. For `--seed 5 --trails 4 --decoys 5`, the old answers are F,
   E, D and C. Today's key says A, F, B and H, and has the same mountain, so it's easy to trust.
2. **The key can call the summit a ridge.** With `--seed 228`, Lynx walks across the mountain's
   highest ring, 2860 m. The key writes "ridge" there, though a pupil is expected to know that a ring
   is a hilltop. About 4 of 2,200 shaded stretches were like that. NOTES.md says that a pass counts as
   a valley or a ridge, but says nothing of a hilltop.
3. **A trail may cross only two different contours.** NOTES.md says "at least seven contours", which
   holds only if repeats count. With `--seed 22`, Lynx's eight crossings are all at 2160 m or 2180 m.
   Of seeds 0 to 699, 20 have such a trail.
4. **Two look-alikes can be told apart with no map.** README.md's Limits names both clues. The one
   that climbs less in all was false in all of 2,200 pairs, but by only about 3 m, which takes
   measuring. A sharp corner where the two part can be seen by eye. In nearly half of the pairs, one
   curve's corner is over 20 degrees sharper, and that curve was false 61% of the time, or 64% on
   hard sheets.
5. **The largest key is hard to read on A4.** With `-t 5 -d 10` it's 464 mm tall, so scaling it to
   fit leaves its heights under 4 points high.
