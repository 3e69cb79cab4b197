# Notes

## Open questions
- Should rule 4 allow for a guess? It says that one bad match never causes a jump, but the owner accepts that either plan is a guess where the matches suit two about equally. For now the rule stands as written, and README.md gives that limit. A cut from such a guess warns unless it's in a quiet span, but a dropout may not.

## Rules that must always hold
1. My corrected track is exactly as long as planned: its segments are whole samples, and they add up with no gap or overlap.
2. Nothing that I recorded is played out of order or twice.
3. Nothing that I recorded disappears unless the plan lists it as skipped.
4. No silence or cut is put in the middle of my track unless three later matches confirm that same jump. One bad match never causes one.
5. I'm told the error at every match, and it's the error that the listed segments really leave.
6. No plan that inserts or cuts over a second at once in the middle of my track, or that has over 200 ppm of drift, exits with 0.
7. I get a concern just when one of the six applies, and it's the first that does.
8. If I give `quiet`, a plan that exits with 0 cuts none of my speech in the middle of the track, and interrupts it only on a splice.
9. The lists `quiet` and `splices` never add or remove a jump, move one out of its window, or put out of step a match that's in step without them.
10. `--allow-unsure-ends` never changes the plan that's printed.
11. With `--allow-unsure-ends`, if my `concern` is anything but `unsure_end`, I still get its warning and exit code 1.
12. If three of my matches in a row are missed, the plan exits with 0 only if one `resample` segment is in step on both sides of them.
13. No plan that exits with 0 cuts audio in the middle of my track, unless I listed it as quiet.

## Other rules
- The spec's "several" matches are three, at different places in the guest's recording.
- The planned length is the host's, at the host's sample rate. Guest audio from before the host started or after the host stopped is listed as skipped.
- Where the host lacks audio that the guest has, the plan cuts that much of the guest's, on the same evidence as a dropout. That keeps the guest in step, but it may cut speech, so it gives a warning unless it's in a quiet span.
- Each guest has one rate, even if their clock changes speed.
- A false jump is worse than a missed one. So where the noise is near the tolerance, a dropout of less than twice the tolerance is usually missed.
- A guest needs at least one match, and a name that no other guest has. A match outside either recording is refused, and so is a sample rate of 0 or one that doesn't fit in 32 bits. Unknown JSON fields are ignored.
- One match gives an offset at the stated sample rates. Two can show up to 1,000 ppm of drift, and three that agree can show any amount. Over 200 ppm, the plan still follows it, with a concern.
- A repeated match counts once, but is reported each time.
- A jump needs two agreeing matches before it. It has to exceed the tolerance, or up to twice that where the matches are so noisy that good ones differ by as much. If there are only two before it, it has to exceed that from each of them. If drift alone explains the matches about as well, there's no jump, which can hide a small dropout where matches are few or far apart.
- With 30 matches or fewer, the plan is the one without a match if that's clearly better even counting the match as bad, and has all the others within half the tolerance. Only the three matches that are most out of line are tried.
- A jump, or several in a row, that's undone within nine matches is taken for bad matches, unless they're as many as those on both sides together. It takes two agreeing matches to undo one.
- Bursts of up to nine matches, each undone by two good ones or more, are bad matches however close together they come, so long as the good ones outnumber them all. The good ones are those with the offset that the bursts interrupt, and the first burst needs two of them before it.
- Where two groups of matches meet out of order, the fewest matches that put them in order are taken for bad. That's one match, or up to nine if they're under half of each group. In a tie, the choice that leaves the widest window wins. But none is taken if one of the choices would leave the jump too few matches.
- If the groups of matches that are left could all be right only with audio out of order, the plan keeps the groups that fit in order and have the most matches.
- The tolerance is rounded up to whole samples at the host's rate.
- A match in skipped audio has its error measured from the cut.
- Of two matches at the same place in the guest's recording, the one that's earlier in the host's comes first.
- Two matches that are off need the same shift if their errors are within the tolerance of each other. If either is skipped, their offsets at the fitted rate are compared instead.
- A `quiet` or `splices` that's `null` counts as left out.
- Whether a cut fits in a quiet span goes by the length that it would have there, after rounding.
- A jump that rounding keeps from its best place stays halfway, and doesn't try the next best. As few jumps as possible are left that way. If either of two could move, the earlier one does.
- A jump also stays halfway if rounding would leave nothing of it, or of the stretch before it.
- With `--allow-unsure-ends`, a guest whose `concern` is `unsure_end` gets no warning and doesn't cause exit code 1, unless `long_jump`, `odd_drift` or `in_speech` applies too. Then they get the warning for the first of those, though the plan still says `unsure_end`.
