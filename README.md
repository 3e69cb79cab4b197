# driftplan

Podcast guests who record at home slowly slide out of step with their host, because their clocks drift and their recorders lose audio. driftplan works out how to put each guest back in step. You give it the positions of matching moments in the recordings, and it tells drift from lost audio and from bad matches. It then prints a plan, which lists the stretches to resample, the silences to insert and the audio to skip, to the exact sample. It doesn't touch the audio itself.

## Running it
Building needs Stet, Python 3.11 or later and a C compiler. From the top of the project, these commands build the program and plan the episode in [example.json](example.json):

    stet build -o tmp/driftplan
    tmp/driftplan example.json

That prints this plan, though with each field on a line of its own:

    {
      "sample_rate": 48000,
      "samples": 28800000,
      "tolerance_samples": 240,
      "guests": [
        {
          "name": "ann",
          "drift_ppm": 100.01,
          "segments": [
            {"action": "silence", "reason": "late_start",
             "guest_start": 0, "guest_samples": 0, "output_start": 0, "output_samples": 96000},
            {"action": "resample", "reason": "drift",
             "guest_start": 0, "guest_samples": 14553000, "output_start": 96000, "output_samples": 15838416},
            {"action": "silence", "reason": "dropout",
             "guest_start": 14553000, "guest_samples": 0, "output_start": 15934416, "output_samples": 12000,
             "window": {"start": 13230001, "end": 15876000}, "placed": "halfway"},
            {"action": "resample", "reason": "drift",
             "guest_start": 14553000, "guest_samples": 11747000, "output_start": 15946416, "output_samples": 12784572},
            {"action": "silence", "reason": "early_end",
             "guest_start": 26300000, "guest_samples": 0, "output_start": 28730988, "output_samples": 69012}
          ],
          "matches": [
            {"host": 2975712, "guest": 2646000, "error_samples": 0, "status": "in_step"},
            {"host": 5855430, "guest": 5292000, "error_samples": -6, "status": "in_step"},
            {"host": 8759136, "guest": 7938000, "error_samples": -24000, "status": "off"},
            {"host": 11614848, "guest": 10584000, "error_samples": 0, "status": "in_step"},
            {"host": 14494560, "guest": 13230000, "error_samples": 0, "status": "in_step"},
            {"host": 17386272, "guest": 15876000, "error_samples": 0, "status": "in_step"},
            {"host": 20265980, "guest": 18522000, "error_samples": 4, "status": "in_step"},
            {"host": 23145696, "guest": 21168000, "error_samples": 0, "status": "in_step"}
          ]
        }
      ]
    }

It says that Ann started two seconds late, and that her clock is 100 ppm (parts per million) fast. Her third match is wrong, and she lost a quarter of a second before the last three.

If you name no file, the program reads standard input. `--tolerance` says how far off a good match may be, and is 5ms by default. The only other option is [`--allow-unsure-ends`](#shows-with-trimmed-ends).

    tmp/driftplan --tolerance 10ms < example.json

If you move the program, keep the folder driftplan.foreign beside it. That holds the Python that fits the drift, which runs in a sandbox.

A guest with 10,000 matches takes about a second, and one with 100,000 about twenty. Quiet spans add little: even a million of them take only a few seconds.

## Exit codes
| Code | What it means |
|-|-|
| 0 | The plan was printed, with no warning. |
| 1 | The plan was printed, but someone should check it. A warning on standard error names each guest to check, and the [concern](#concerns). |
| 2 | The input or an option is bad, and there's no plan. |
| 3 | The output couldn't be written. |
| 101 | One of the program's own checks failed, or its Python did. |

### What exit code 0 promises
With any options, all of this is proved of every guest in a plan that exits with 0:

1. Their `drift_ppm` is from -200 to 200.
2. No silence or skip in the middle of their track lasts over a second.
3. Nothing is cut from the middle of their track but what they listed as quiet.
4. If they have a `quiet` list, no silence in the middle of their track interrupts speech, except on a splice.
5. Wherever three of their matches in a row are missed, one `resample` segment is in step on both sides of them.
6. They have no concern, other than an `unsure_end` that you allowed.

The lists of quiet spans and splices are part of the [input](#input), and a match is missed if it's `off` or `skipped` (see [Concerns](#concerns)). The promise also holds for any guest who has no concern, even if another guest causes exit code 1. It doesn't mean that the plan is right, so read the [limits](#limits) too.

## Input
The input is JSON, as in [example.json](example.json). It has the `sample_rate` and the length in `samples` of the host and of each guest. Each guest also has a `name` and `matches`. A match is one moment, as a sample's position in the host's recording and in the guest's, counted from 0. Matches may come in any order, and unknown fields are ignored.

A guest may also have two lists, which say where a jump won't be heard. Both are in the guest's own samples, and may be in any order. Either may be left out, and `null` counts as left out.

- `quiet` has spans from `start` up to but not including `end`. Spans that touch or overlap count as one. The rest of the recording is speech.
- `splices` has positions, each the first sample after a place where the recorder may have lost audio.

Each guest needs at least one match, and a name that no other guest has. A sample rate of 0, or one that doesn't fit in 32 bits, is refused. So is a negative position, a match outside either recording, a span that's empty, backward or ends beyond `samples`, and a splice that isn't under `samples`.

## Output
Every corrected track has the host's `sample_rate` and length in `samples`. `tolerance_samples` is the tolerance, rounded up to whole samples at that rate. Each guest has these fields:

- `drift_ppm` is how much faster their clock ran than the host's.
- `concern` is there only if someone should check the plan.
- `segments` are to be applied in order. Each turns `guest_samples` of the recording from `guest_start` into `output_samples` of the track from `output_start`.
- `matches` are in the order given. `error_samples` is how late the guest is after correction, and `status` is `in_step`, `off` (beyond the tolerance) or `skipped` (in audio that's left out).

| A segment's `action` | Its `reason` | What happened |
|-|-|-|
| `resample` | `drift` | The guest's clock or sample rate may differ from the host's. |
| `silence` | `late_start` | The guest began recording after the host. |
| `silence` | `dropout` | The guest's recorder lost audio. |
| `silence` | `early_end` | The guest stopped recording before the host. |
| `skip` | `before_host` | The guest recorded this before the host began. |
| `skip` | `host_gap` | The guest has audio that the host lacks, so it's cut. |
| `skip` | `after_host` | The guest recorded this after the host stopped. |

## Where a jump goes
A jump is a `dropout` or a `host_gap`. Either kind is made only if three later matches, at different places, confirm it. The matches only show that it lies between two of them, so without the lists it goes halfway. Its segment has two more fields:

- `window` is the span of the recording for a listener to search. It starts one sample after the last `in_step` match in the stretch before the jump, or after that stretch's first sample if it has none, and ends at the first one in the stretch after. It goes by the plan without the lists.
- `placed` is `splice` for a dropout on a splice, else `quiet` if the jump is inside a quiet span, else `halfway`.

Each jump stays whole and inside its window. A dropout goes on a splice if it can. Failing that, a jump goes inside a quiet span, and failing that it stays halfway. Among several places it takes the one that starts nearest to halfway, and the earlier in a tie. Say that Ann, in the example, also has:

    "quiet": [{"start": 13900000, "end": 13950000}, {"start": 15000000, "end": 15040000}],
    "splices": [4410000, 13700000]

Her dropout's window is from 13230001 to 15876000, and its silence goes here:

| Lists | `guest_start` | `placed` |
|-|-:|-|
| neither | 14553000 | `halfway` |
| `quiet` alone | 15000000 | `quiet` |
| both | 13700000 | `splice` |

The lists only move jumps. A dropout keeps its length, and a cut does but for rounding. Errors, statuses and concerns are those of the moved plan. If rounding would leave a jump unconfirmed, or put a match out of step, then some jumps stay halfway, though as few as possible.

## Concerns
A guest has one `concern` at most, which is the first of these that applies. Each gives a warning on standard error, and exit code 1, unless it's an unsure end that you [allow](#shows-with-trimmed-ends).

| `concern` | What it means |
|-|-|
| `poor_fit` | Over a quarter of the matches are missed, or none is in step. |
| `lasting_error` | Three matches in a row are missed. If one `resample` segment has `in_step` matches both before and after them, it applies only if the shift that would put the middle one in step would do for all three. |
| `unsure_end` | The first two matches, or the last two, are missed, and the shift that would put one in step would do for the other. That end may be out of step, but two matches can't confirm a jump. |
| `long_jump` | A `dropout` or a `host_gap` lasts over a second. It may be real, but someone should listen. Silences and skips at the ends of the track don't count. |
| `odd_drift` | `drift_ppm`, as printed, is over 200 or under -200. Lost audio may have passed for drift, or a sample rate may be wrong. |
| `in_speech` | A `host_gap` is placed `halfway`, whether or not the guest has a `quiet` list. Or a `dropout` is, and the guest has that list, even an empty one. |

A match is missed if it's `off` or `skipped`. Matches are taken in the order of the guest's recording, and a repeat counts once. One that's skipped within the tolerance of the cut, in both recordings, isn't counted at all.

## Shows with trimmed ends
Use `--allow-unsure-ends` when the editor will trim away the chat before and after the show, so that nobody needs to listen to it first.

    tmp/driftplan --allow-unsure-ends example.json

A guest whose only concern is `unsure_end` then gets no warning, and doesn't cause exit code 1. That goes for every guest, and both ends of each track. The plan is printed just as it is without the option, so it still says `unsure_end`, and the two matches keep their errors and statuses.

Any other concern still gives its warning and exit code 1. That includes a `long_jump`, an `odd_drift` or an `in_speech` that the plan doesn't name because `unsure_end` comes first, since trimming won't remove those. The warning is then for the first of them.

The program isn't told how much will be trimmed. So where matches are far apart, the end that's out of step may reach into the show.

## Limits
In each of these ways, a plan can be wrong and still exit with 0:

- The plan may have a false dropout of a second or less, or a false cut that short in a quiet span. The matches can't always tell a false jump from a true one. A few bad matches that agree can cause one, and so can several small dropouts, matches that are rounded to frames, or noise of half the tolerance.
- Where the matches suit two plans about equally, either is a guess. With few matches, or matches in clusters, one bad match can tip the choice, and so hide a dropout or favor a false jump.
- A dropout may pass for drift within 200 ppm, as one between tight clusters of matches can.
- Matches that cover little of the show can give a wrong drift, with no warning. An error of 1 ms between two matches that are 10 s apart gives -99.99 ppm, which is 0.36 s in an hour.
- A dropout is missed if there's only a single match beyond it, toward either end, or two that disagree. They look like bad matches, so that end stays out of step.
- A quiet place, or one of several splices, is a guess at where the audio was lost. Speech between it and the real loss stays out of step.
- With `--allow-unsure-ends`, an end may be out of step for longer than what's trimmed.

Noise near the tolerance, or a clock that wanders by about as much, can cause false jumps. With twenty matches or fewer, such noise gives one in a few plans out of a hundred, and such a clock often does. The remedy for both is a wider `--tolerance`. For matches that are rounded to frames, make it a whole frame or more.

## What's proved
Python proposes a rate and jumps, and Stet lays out the samples and decides which jumps stand. The proofs show that a plan keeps the rules below, and not that its drift and jumps are the true ones. Here, a stretch is a `resample` segment, and speech is whatever `quiet` doesn't list.

Whatever Python proposes, [the promise of exit code 0](#what-exit-code-0-promises) is kept, and these hold of every plan that's printed. [src/rules.stet](src/rules.stet) states them in the plan's own fields.

- Each guest gets their own plan, in the order given.
- The segments are whole samples, and add up to exactly the host's length. Each starts where the one before it ends, in both the recording and the track.
- Every recorded sample is in exactly one segment, to be resampled or skipped, and in the order that it was recorded.
- Each segment's `action` is what its lengths call for, and its `reason` suits that action and its place in the track.
- A silence or a skip comes in the middle of the track only if three matches, at different places in the stretch after it, are in step with it and would be off without it. That's judged at the proposed rate, so a wrong rate can make a false jump pass.
- Every match is reported, with the error that its segment leaves, to the nearest sample, and with the `status` that agrees with it.
- A guest has a concern just when one of the six applies, and it's the first that does.
- Jumps alone have a `window` and `placed`. Each is inside its window, and is where `placed` says.

Python never sees `quiet` or `splices`. Given the same answer from it:

- The windows are those that the plan without the lists calls for.
- The lists add and remove no segment, and put out of step no match that's in step without them. They leave `drift_ppm` alone, and the silences and skips at the ends.

The plan also follows Python's proposal ([src/layout.stet](src/layout.stet)). Every stretch starts and ends within half a sample of where the proposed rate and one of the proposed offsets put it. A sample here is one at the lower of the two sample rates. And before the lists move any jump:

- Before the first proposed jump, all the audio that falls inside the track is played, if it lasts for a sample or more.
- Once the audio has begun, it doesn't end until the recording runs out or the track is full, to within a sample.
- If the jumps are proposed in order, and the audio plays up to one that the matches confirm, then that jump is made.
- Every stretch fits in what's left of the track, and no proposal makes the layout crash.

These are proved of the command itself:

- Once its JSON is read, an episode passes the input check, unchanged, just when the guests' names differ, each guest has a match, and every match, quiet span and splice is inside its recording. That every such episode then gets a plan is only tested.
- The tolerance is the one that you gave, rounded up at the host's sample rate. Python, the jumps, the statuses and the concerns all use it.
- Once a plan has been written, standard output holds just its JSON. `--allow-unsure-ends` has no part in making it.
- The exit code is then 1 if any guest is due a warning, and 0 if none is. A guest is due one if they have a concern, unless you gave `--allow-unsure-ends` and `unsure_end` is the only one that applies.
- With that option, a guest whose `concern` is `unsure_end` is due a warning just when their plan breaks one of the first four promises of exit code 0.

## Where the proofs stop
Nothing is proved about the Python. It could miss a jump, or propose a false one, a wrong rate, or an offset that leaves out most of the recording. Silences and skips at the ends of a track can be any length, and can drop speech, without a warning. The proofs also assume that the calls return, and that the JSON library is right.

As the program runs, it checks that Python's numbers are in range. Outside the layout, some arithmetic and indexes are also only checked then, as is that the search for the jumps' places finds an answer. If one of those checks fails, or Python does, it stops with exit code 101.

## What's only tested
The tests include made-up recordings whose drift and dropouts are known. They cover these things, which no proof does:

- Finding the right drift and jumps, and that a jump is halfway without the lists.
- That a jump takes the best place in its window, that a dropout keeps its exact length, and that as few jumps as possible stay halfway. A slow model tries every place.
- That one bad match, short bursts of them or noise doesn't cause a jump. The proof only says that three matches need it. Noise near the tolerance, or a clock that changes speed, still can cause one (see [Limits](#limits)). So can one bad match, where the matches suit two plans about equally.
- That a bad match inside a host gap leaves the plan as it is without it. If a good match could as well be the one that's out of order, the choice is a guess. And if the cut then has no matches to spare, the good ones on one side are missed.
- That `drift_ppm` is the drift of the rate that was used. The proved limit of 200 is on the printed number.
- That each warning reaches standard error, and names the right guest and concern.
- Reading the input and the options, the JSON's field names, the error messages, and exit codes 2 and 3.

## For the next programmer
[NOTES.md](NOTES.md) has the rules that must always hold, and the finer ones that this page leaves out. A change has to pass `stet prove --thorough`, and then `stet test --thorough --scripts`.

Start with [src/plan.stet](src/plan.stet), which takes each guest through these steps:

1. [src/fitter.py](src/fitter.py) proposes a rate and jumps.
2. [src/layout.stet](src/layout.stet) turns those into whole samples, and keeps the jumps that the matches confirm.
3. [src/placement.stet](src/placement.stet) moves each jump to where it won't be heard.
4. [src/listing.stet](src/listing.stet) lists the segments and the matches, in the types of [src/printed.stet](src/printed.stet).
5. [src/review.stet](src/review.stet) finds the concern.

A module's tests are beside it. Those that run the whole command are in src/main.tests, and by subject in src/command/. The spec functions in src/rules.stet and the slow model in src/placement.tests repeat some of the code on purpose, so that one slip can't change both.
