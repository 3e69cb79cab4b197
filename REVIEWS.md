# Reviews

## 2027-01-07, of commit 35649b6
One bug was found. Everything below was seen in the built program. Unless it says otherwise, both recordings are at 48,000 Hz and the tolerance is the default 5ms.

### Bug: one bad match causes a cut, with exit code 0
The guest starts 2 s late, has no drift, and loses 480 samples (10 ms) between the fifth match and the sixth. Every match is exact but the third, whose `host` is 960 samples early.

    {"host": {"sample_rate": 48000, "samples": 172944000},
     "guests": [{"name": "a", "sample_rate": 48000, "samples": 172800000, "matches": [
       {"host": 28896000, "guest": 28800000}, {"host": 29376000, "guest": 29280000},
       {"host": 29855040, "guest": 29760000}, {"host": 57696000, "guest": 57600000},
       {"host": 58176000, "guest": 58080000}, {"host": 58656480, "guest": 58560000},
       {"host": 72096480, "guest": 72000000}, {"host": 72576480, "guest": 72480000}]}]}

**The right answer** has no cut. Rule 4 of NOTES.md says that one bad match never causes one, and SPEC.md asks that one bad match be told from a lasting jump. With the third match left out, or corrected to 29856000, the program gives the true plan: `drift_ppm` 0, and one `dropout` of 480 samples at 58320000. It should give that here too, with the third match `off`.

**What it did:** it cut 976 samples of the guest's audio, as a `host_gap` at 29519512, just before the bad match. It missed the real dropout, and gave a `drift_ppm` of -33.897, so the end of the track is 71 ms late. It called the bad match `in_step` and the good sixth one `off`. There was no concern, and it exited with 0.

It's rare. In 50,000 made-up guests, adding one bad match to a right plan gave a false jump 19 times, each without a concern. All 19 had matches in clusters and one real dropout.

### Gaps for the owner to decide
These follow the rules as written, but could hurt a user. The first five exit with 0. README.md's Limits don't name the first, or the part of the second that needs no bad match.

1. **Should several missed matches in a row give a warning even if they disagree?** A guest has 20 matches over an hour, and keeps losing audio near the end, so the last four are 1, 2, 2 and 4 s off. The last 12 minutes stay that far out of step. Likewise, a 10 s dropout before the last three of 15 matches passes if the middle one of those is bad. In mid-show, six matches in a row were left 100 to 200 ms off.
2. **Should a `host_gap` of under a second need a listener?** It removes recorded audio, and can be false.
   - If the first two of 15 matches are both half a second late, half a second of the guest's audio is cut.
   - It can happen with no bad match. Take exact matches in five clusters of three, 10 minutes apart, with a 50 ms dropout after each of the first three clusters. The plan has no dropout, 83 ppm of false drift, and a 50 ms cut before the fifth cluster.
   - With 12 good matches and noise up to the tolerance, 27 plans in 1,000 had a false jump.
3. **Should a lone match at an end give a warning if it's far off?** With a 10 s dropout before the last of 15 matches, that end stays 10 s out of step. And if a guest's only match is 30 minutes off, half of their hour is skipped.
4. **Should `--allow-unsure-ends` have a limit?** With 8 matches over an hour and the last two 10 s off, it lets through at least 11 minutes that are 10 s out of step.
5. **Should a jump move any distance to reach a quiet span?** A dropout of 0.83 s moved 224 s from halfway, to the very edge of its window. If the audio was lost at the other edge, over 7 minutes are out of step by that much.
6. **The open question in NOTES.md stands.** With `--allow-unsure-ends`, a guest whose `concern` is `unsure_end` still exits with 1 if they also have a 2 s dropout. The ticket says 0, and rule 6 says 1.

### What else was tried, without finding a bug
- About 50,000 more guests with known drift, dropouts, host gaps, noise and bad matches, spaced evenly, at random and in clusters. Most of the wrong plans that were looked at had a warning, or were of the kinds above or in README.md's Limits. In the rest, a bad match happened to suit another plan: it bent the drift of two small clusters, or agreed with the offset before a dropout, and so moved or hid that dropout.
- 24,000 guests with `quiet` and `splices`, and with tiny or extreme lengths, rates and tolerances. None caused a panic. `--allow-unsure-ends` never changed a plan, or dropped the warning for another concern.
- Input that's empty, cut short, given twice, deeply nested or the program's own output. Also a byte order mark, repeated fields, fractions, odd names, a link, a pipe, odd options, and output that's full or closed.
- Size, with four runs at once: 100,000 matches took 10 to 45 s, whether clean, random, noisy or with 25,000 jumps. 500,000 took 87 s, and 5,000 small guests took 4 s.

## 2027-01-07, second review, of commit db1b88e
The code is the same as in the review above, so its bug and gaps stand. One more bug was found. As there, everything was seen in the built program, at 48,000 Hz and a tolerance of 5ms unless it says otherwise.

### Bug: short bursts of bad matches that are close together cause a silence and a cut, with exit code 0
The guest starts 2 s late, has no drift and loses nothing. There's a match every minute for an hour. In the pattern, `.` is an exact match, `x` has a `host` that's 0.5 s late, and `y` one that's 0.3 s early. The matches after the pattern are exact. This prints the input:

    python3 - ....................xxyx..xxxxx..xxxxx <<'END'
    import json, sys
    late = {".": 0, "x": 24000, "y": -14400}
    matches = [{"guest": g, "host": g + 96000 + late[mark]}
               for mark, g in zip(sys.argv[1].ljust(60, "."), range(1440000, 172800000, 2880000))]
    print(json.dumps({"host": {"sample_rate": 48000, "samples": 172896000}, "guests": [
        {"name": "a", "sample_rate": 48000, "samples": 172800000, "matches": matches}]}))
    END

**The right answer** has no jump, 14 matches `off`, and a `lasting_error` with exit code 1. NOTES.md says that a jump that's undone within nine matches is taken for bad matches, unless they're as many as those on both sides together, and that two agreeing matches undo one. Here each burst has five matches at most, and two exact ones or more follow it. The two bursts of five have 22 and 24 exact matches before them, and 24 and 22 after. The program gives no jump if any one of the three bursts is corrected, or if there are three exact matches between the last two.

**What it did:** it put in a `dropout` of 24000 samples at 74880000, and cut 24000 samples of the guest's audio as a `host_gap` at 109428000. So minutes 26 to 38 are half a second late. It called ten bad matches `in_step`, and the exact 32nd and 33rd `off`. There was no concern, and it exited with 0.

Near the start, two bursts are enough. `....xxxxxx..xxxx` gives the same silence and cut, at 11520000 and 46068000, with exit code 0. Either burst alone gives no jump, and exit code 1.

README.md's Limits allow that a few bad matches that agree can cause a false jump, but NOTES.md rules it out for bursts this short. In 16,000 made-up guests with up to three such bursts, 51 got a false jump, and 25 of those had no concern. The ten that were looked at all had just two good matches between two bursts.

### More gaps for the owner to decide
These follow the rules as written, but could hurt a user. README.md's Limits don't name the first three.

1. **Should one bad match at a host gap cost a whole side of it?** A guest has a match every 10 s, and the host lacks the guest's audio from 1200 s to 1230 s. The 357 exact matches give the true plan. Add `{"host": 59088000, "guest": 58992000}`, which is inside the gap but has the offset from before it. Now there's no `host_gap`, the first 28 s are skipped, and the first 20 minutes are 30 s out of step. With four matches a second and a gap of 0.5 s, one such match put 4,800 good ones off. Both give `poor_fit`, but no usable plan. It follows the rule in NOTES.md on groups that are out of order.
2. **Should drift from matches that cover little of the show give a warning?** An hour's only two matches are at 10 s and 20 s, and the second is 1 ms off. With no drift both would be in step. The plan has -99.99 ppm, so it ends 0.36 s late, and it exits with 0.
3. **Does the pipeline round its matches to frames?** If so, plain drift can become jumps. A guest has 20 ppm of drift, no loss, and a match every 10 s whose offset is rounded to 256 samples. Each is within 2.7 ms of the truth. The plan has no drift and 13 cuts of 256 samples, and exits with 0. A tolerance of a whole frame or more gave no jump: 10ms here, and 11ms for frames of 512.
4. **Two more cases of the earlier gap 2,** a false cut with exit code 0 and no bad match:
   - It needs no clusters. Take an exact match every minute for an hour, and a loss of 512 samples before the ninth and every third one after it. The plan has none of the 18 dropouts, -59 ppm of false drift, and a cut of 682 samples.
   - It isn't only with few matches. A guest with 154, which come in spells of talk and are each within 2 ms, got a false cut of 35 ms. Of 8,000 such guests, 4 got one.

### What else was tried, without finding another bug
- About 160,000 more guests with known answers. These were all right: up to 360 matches spaced evenly or at random with up to five dropouts, dropouts mixed with host gaps, and dropouts of up to 15 minutes. So were rates from 8,000 to 192,000 Hz, a wrongly stated rate, shuffled and repeated matches, a clock that wanders by 2 ms, and tolerances of 0.2ms and 50ms. Wrong plans came from scattered bad matches (33 in 3,000, with one match in eight bad), from a dropout every few matches, and from a clock that wanders further.
- One bad match among 5 to 14, spaced evenly or at random, caused no jump in 60,000 guests who lost nothing. With one real dropout as well, 2 in 40,000 got a false cut, which looks like the earlier bug.
- Running it through a link, from the PATH, with no environment, with standard input or error closed, with a bad `PYTHONPATH` or `PYTHONHOME`, and in a folder that has its own `statistics.py` or `fitter.py`. Also 14 ways to write `--tolerance`, no guests, and long or odd names in a warning. Without its .foreign folder it says what's missing, but exits with 2, the code for bad input.
- 100,000 matches with 12,499 dropouts or cuts, and 600,000 quiet spans to place them in, took 8 s.
