# driftplan

Podcast guests who record at home slide out of step with their host. Given the positions of matching moments in each recording, driftplan tells clock drift from lost audio and from bad matches, and writes a sample-exact list of corrections. It doesn't touch the audio.

    stet build -o tmp/driftplan
    tmp/driftplan example.json
    tmp/driftplan --tolerance 10ms < example.json

Building needs Python 3.11 or later and a C compiler. Keep the folder driftplan.foreign beside the program: it holds the Python that fits the drift, which runs in a sandbox.

## Input
[example.json](example.json) has the `sample_rate` and the length in `samples` of the host and of each guest. Each of a guest's `matches` is one moment, as a sample's position in the host's recording and in the guest's, counted from 0. They may come in any order. `--tolerance` is how far off a good match may be, and is 5ms by default.

## Output
The plan is JSON. Every corrected track has the host's `sample_rate` and length in `samples`. Each guest has:

- `drift_ppm`: how much faster their clock ran than the host's.
- `segments`, to apply in order. Each turns `guest_samples` of the recording from `guest_start` into `output_samples` of the track from `output_start`.
- `matches`, in the order given. `error_samples` is how late the guest is after correction, and `status` is `in_step`, `off` (beyond the tolerance) or `skipped` (in audio that's left out).
- `concern`, only if someone should check the plan: `poor_fit` or `lasting_error`.

| `action` | `reason` |
|-|-|
| `resample` | `drift` |
| `silence` | `late_start`, `dropout` or `early_end` |
| `skip` | `before_host`, `host_gap` (audio that the host lacks) or `after_host` |

In the example, Ann's clock is 100 ppm fast, her third match is wrong, and she lost a quarter of a second before the last three. Her segments are:

| `action` | `reason` | `guest_samples` | `output_samples` |
|-|-|-:|-:|
| silence | late_start | 0 | 96000 |
| resample | drift | 14553000 | 15838416 |
| silence | dropout | 0 | 12000 |
| resample | drift | 11747000 | 12784572 |
| silence | early_end | 0 | 69012 |

The matches only show that a dropout lies between two of them, so its silence goes halfway. Closer matches place it better.

It exits with 0 for a plan, 1 for a plan with a concern, 2 for bad input and 3 if the output couldn't be written.

## What's proved
Python proposes a rate and jumps, and Stet lays out the samples and decides which jumps stand. Whatever Python proposes, these hold of every plan that's made:

- The segments are whole samples, and add up to exactly the host's length, with no gap or overlap.
- Every recorded sample is in exactly one segment, to be resampled or skipped, and in the order that it was recorded.
- A silence or a skip interrupts the audio only if three matches, at different places in the stretch after it, are in step with it and would be off without it.
- Every match is reported, with the error that its segment leaves, to the nearest sample.

## What's only tested
The proofs don't say that a plan is a good one. These are tested: finding the right drift and jumps, ignoring bad matches, skipping no more than necessary, each match's status, the concerns, reading the input, and copying the segments into JSON. The tests include made-up recordings whose drift and dropouts are known.

That each stretch fits in what's left of the track is checked as the program runs.

A guest with 10,000 matches takes about a second, and one with 100,000 about twenty.
