# Notes

## Open questions
- **How many matches are "several"?** Three, at different places in the guest's recording.
- **What is the planned track length?** The host's length, at the host's sample rate. Guest audio from before the host started or after the host stopped has no place there, so the plan lists it as skipped.
- **What if a lasting jump goes the other way,** as when the host lost audio? No silence can mend that. The plan skips as much of the guest's audio, on the same evidence as a dropout. That keeps the guest in step, but it may cut speech.

## Rules that must always hold
1. My corrected track is exactly as long as planned: its segments are whole samples, and they add up with no gap or overlap.
2. Nothing that I recorded is played out of order or twice.
3. Nothing that I recorded disappears unless the plan lists it as skipped.
4. No silence or cut is put in the middle of my track unless three later matches confirm that same jump. One bad match never causes one.
5. I'm told the error at every match, and it's the error that the listed segments really leave.
