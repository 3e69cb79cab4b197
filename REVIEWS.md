# Reviews

## 2027-01-07, of commit 35649b6
One bug was found. Everything below was seen in the built program. Unless it says otherwise, both recordings are at 48,000 Hz and the tolerance is the default 5ms.

### Bug: one bad match causes a cut, with exit code 0
The guest starts 2 s late, has no drift, and loses 480 samples (10 ms) between the fifth match and the sixth. Every match is exact but the third, whose `host` is 960 samples early.

    {"host": {"sample_rate": 48000, "samples": 172944000},
     "guests": [{"name": "a", "sample_rate": 48000, "samples": 172800000, "matches": [
       {"host": 28896000, "guest": 28800000}, {"host": 29376000, "guest": 29280000},
       {"host": 29855040, "guest": 29760000}, {"host": 57696000, "guest": 57600000},
       {"host": 58176000, "guest": 58080000}, {"host": 58656480, "guest": 58560000},
       {"host": 72096480, "guest": 72000000}, {"host": 72576480, "guest": 72480000}]}]}

**The right answer** has no cut. Rule 4 of NOTES.md says that one bad match never causes one, and SPEC.md asks that one bad match be told from a lasting jump. With the third match left out, or corrected to 29856000, the program gives the true plan: `drift_ppm` 0, and one `dropout` of 480 samples at 58320000. It should give that here too, with the third match `off`.

**What it did:** it cut 976 samples of the guest's audio, as a `host_gap` at 29519512, just before the bad match. It missed the real dropout, and gave a `drift_ppm` of -33.897, so the end of the track is 71 ms late. It called the bad match `in_step` and the good sixth one `off`. There was no concern, and it exited with 0.

It's rare. In 50,000 made-up guests, adding one bad match to a right plan gave a false jump 19 times, each without a concern. All 19 had matches in clusters and one real dropout.

### Gaps for the owner to decide
These follow the rules as written, but could hurt a user. The first five exit with 0. README.md's Limits don't name the first, or the part of the second that needs no bad match.

1. **Should several missed matches in a row give a warning even if they disagree?** A guest has 20 matches over an hour, and keeps losing audio near the end, so the last four are 1, 2, 2 and 4 s off. The last 12 minutes stay that far out of step. Likewise, a 10 s dropout before the last three of 15 matches passes if the middle one of those is bad. In mid-show, six matches in a row were left 100 to 200 ms off.
2. **Should a `host_gap` of under a second need a listener?** It removes recorded audio, and can be false.
   - If the first two of 15 matches are both half a second late, half a second of the guest's audio is cut.
   - It can happen with no bad match. Take exact matches in five clusters of three, 10 minutes apart, with a 50 ms dropout after each of the first three clusters. The plan has no dropout, 83 ppm of false drift, and a 50 ms cut before the fifth cluster.
   - With 12 good matches and noise up to the tolerance, 27 plans in 1,000 had a false jump.
3. **Should a lone match at an end give a warning if it's far off?** With a 10 s dropout before the last of 15 matches, that end stays 10 s out of step. And if a guest's only match is 30 minutes off, half of their hour is skipped.
4. **Should `--allow-unsure-ends` have a limit?** With 8 matches over an hour and the last two 10 s off, it lets through at least 11 minutes that are 10 s out of step.
5. **Should a jump move any distance to reach a quiet span?** A dropout of 0.83 s moved 224 s from halfway, to the very edge of its window. If the audio was lost at the other edge, over 7 minutes are out of step by that much.
6. **The open question in NOTES.md stands.** With `--allow-unsure-ends`, a guest whose `concern` is `unsure_end` still exits with 1 if they also have a 2 s dropout. The ticket says 0, and rule 6 says 1.

### What else was tried, without finding a bug
- About 50,000 more guests with known drift, dropouts, host gaps, noise and bad matches, spaced evenly, at random and in clusters. Most of the wrong plans that were looked at had a warning, or were of the kinds above or in README.md's Limits. In the rest, a bad match happened to suit another plan: it bent the drift of two small clusters, or agreed with the offset before a dropout, and so moved or hid that dropout.
- 24,000 guests with `quiet` and `splices`, and with tiny or extreme lengths, rates and tolerances. None caused a panic. `--allow-unsure-ends` never changed a plan, or dropped the warning for another concern.
- Input that's empty, cut short, given twice, deeply nested or the program's own output. Also a byte order mark, repeated fields, fractions, odd names, a link, a pipe, odd options, and output that's full or closed.
- Size, with four runs at once: 100,000 matches took 10 to 45 s, whether clean, random, noisy or with 25,000 jumps. 500,000 took 87 s, and 5,000 small guests took 4 s.
