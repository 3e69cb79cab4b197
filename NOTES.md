# Notes

## Rules that must always hold
1. My corrected track is exactly as long as planned: its segments are whole samples, and they add up with no gap or overlap.
2. Nothing that I recorded is played out of order or twice.
3. Nothing that I recorded disappears unless the plan lists it as skipped.
4. No silence or cut is put in the middle of my track unless three later matches, at different places in my recording, confirm that same jump. One bad match never causes one, except that it can tip the choice where the matches suit two plans about equally. Three matches must confirm the jump even then.
5. I'm told the error at every match, and it's the error that the listed segments really leave.
6. No plan that inserts or cuts over a second at once in the middle of my track, or that has over 200 ppm of drift, exits with 0.
7. I get a concern just when one of the six applies, and it's the first that does.
8. A plan that exits with 0 cuts nothing in the middle of my track but what I listed as quiet. If I give `quiet`, it interrupts my speech there only on a splice.
9. The lists `quiet` and `splices` never add or remove a jump, move one out of its window, or put out of step a match that's in step without them.
10. `--allow-unsure-ends` never changes the plan that's printed.
11. With `--allow-unsure-ends`, if my `concern` is anything but `unsure_end`, I still get its warning and exit code 1.
12. If three of my matches in a row are missed, the plan exits with 0 only if one `resample` segment is in step on both sides of them.

## Other rules
- Each guest has one rate, even if their clock changes speed.
- A false jump is worse than a missed one. So where the noise is near the tolerance, a dropout of less than twice the tolerance is usually missed.
- One match gives an offset at the stated sample rates. Two can show up to 1,000 ppm of drift, and three that agree can show any amount. The plan follows the drift even if it's over 200 ppm.
- A repeated match counts once, but is reported each time.
- A jump needs two agreeing matches before it. It has to exceed the tolerance, or up to twice that where the matches are so noisy that good ones differ by as much. If there are only two before it, it has to exceed that from each of them. If drift alone explains the matches about as well, there's no jump, which can hide a small dropout where matches are few or far apart.
- With 30 matches or fewer, the plan is the one without a match if that's clearly better even counting the match as bad, and has all the others within half the tolerance. Only the three matches that are most out of line are tried.
- A burst is a jump, or several in a row, that's undone within nine matches, by two or more that agree on the offset from before it. It's taken for bad matches if the good ones on both sides together outnumber it. Bursts are bad matches however close together they come, so long as the good ones outnumber them all, and the first burst has two good ones before it.
- Where two groups of matches meet out of order, the fewest matches that put them in order are taken for bad. That's one match, or up to nine if they're under half of each group. In a tie, the choice that leaves the widest window wins. But none is taken if one of the choices would leave the jump too few matches.
- If the groups of matches that are left could all be right only with audio out of order, the plan keeps the groups that fit in order and have the most matches.
- A match in skipped audio has its error measured from the cut.
- Of two matches at the same place in the guest's recording, the one that's earlier in the host's comes first.
- Two matches that are off need the same shift if their errors are within the tolerance of each other. If either is skipped, their offsets at the fitted rate are compared instead.
- Whether a cut fits in a quiet span goes by the length that it would have there, after rounding.
- A jump that rounding keeps from its best place stays halfway, and doesn't try the next best. That includes a place where rounding would leave nothing of the jump, or of the stretch before it. If only one of two jumps can move, the earlier one does.
