# Reviews

## 2027-01-08, at 5bce532
Tried on the built program:
- 45,000 simulated cables with bounces, with and without splices, open ends, wear and `--align`. These
  and some cases made by hand gave all that's listed below. None crashed.
- 2,000 folders with a break in just one capture. All were refused.
- 300 pairs of files in three spellings, some with a damaged line; odd connector lists and options;
  pipes, links, nested folders, a full disk, and a trace that's rewritten during the run.
- Ten million samples, a pulse of 65,536 samples, and 40,000 echoes. None took over 3 s.

Each run below has `--rate 1000 --velocity 0.667 --lead 3`, unless it gives another lead, and connectors
at 0, 2, 4, 6 and 8 m. A capture has 200 samples of 0, with the pulse 500, 1000, 500 from sample 5.
`+6@15` adds 6% of the pulse from sample 15, and sums are rounded. A sample is 10 cm, so the plug is at
sample 35. Each echo is already dimmed by those before it. If no reference is given, it's the pulse alone.

### Bugs, worst first
1. **A little wear makes a plain fault in the car vanish, with exit 0.** The ticket only leaves out
   faults before the plug, and README.md says "Wear doesn't excuse more than it can cause". NOTES.md
   says so too at its top, though its rules for the lead then allow both of these.
   - A cut at 5 m, behind a junction of four cables, which returns half. Reference `-50@55`, trace
     `+6@15 -44.2@55 +22.1@85`. It should list a fault at 5.00 m and exit with 1, as it does on a good
     lead (`-50@55 +25@85`). It says "No faults found.", with no caution. The connectors from 2 m on
     are out of reach.
   - A leak that takes 70% of an open end's echo. Reference `+100@125`, trace `+6@15 +26.5@125`. That
     wear would leave 88%, so it should be refused as a fainter end, as it is on a good lead
     (`+30@125`). It says "No faults found.", and every connector is healthy.
2. **A sound car on a worn lead gets a fault at a healthy splice.** The reference is `-33.3@55`. The
   ticket and README.md both say that a sound car on a worn lead has no faults and healthy connectors.
   Each of these gives "poor connector" at 2.00 m, with the caution about a splice, leaves the rest
   "behind a fault", and exits with 1. Of 5,068 simulated sound cars, 272 got a fault from wear alone.
   - One worn spot by the tester's plug, with `--align`: `+10@6 -27@55`. It's right without `--align`.
   - A kink, with two opposite echoes 10 cm apart: `-10@15 +8.1@16 -21.8@55`.
   - Two worn spots just under the threshold: `+4.5@15 +4.1@25 -27.7@55`. Two of 10% pass.
3. **Lining up puts a fault outside its range, and names the wrong access point.** Use `--lead 0
   --align`, with connectors at 0.14 and 0.50 m. The trace has a partial short of 31% at 0.14 m, and a
   gain of 106%. These are samples 19 on, and the rest are 0.
   - Reference: 1 8 57 271 822 1601 2000 1601 822 271 57 8 1
   - Trace: 1 8 60 278 821 1515 1695 1063 265 -85 -86 -29 -5 -1

   By rule 6 of NOTES.md the range should hold 0.14 m. Without `--align` it does, and that connector
   is named. README.md only says that such a fault can be hidden. It lists the short
   at 0.19 to 0.62 m and sends the mechanic to 0.50 m, with no caution.

### Known gaps, for the owner to decide
README.md or NOTES.md names each of these, and each was seen.

A full break gives "No faults found.", with healthy connectors beyond it:
- In the lead, at a worn spot: `-20@15 +64@15`.
- In a long lead, with `--loss` left out: `+45@105` with `--lead 12`. `--loss 0.35` finds it.
- Beside the tester, with `--align`: `+50@5` at a gain of 80%. README.md says that it takes about that
  gain, but **on a worn lead, 96% did it.** That was a 70% break at the plug of a 0.3 m lead, with
  inverted wear of 17% at the tester, and a bell-shaped pulse 5 samples wide.
- In the car, beside a dimmed splice. Reference `-33.3@45 -14.8@85`, trace
  `+20@15 -21.3@45 -9.5@85 +6.3@86`.
- An open end that runs into the pulse: `+100@8` in both captures.

Other faults that give "No faults found.":
- **One capture that's cut short hides a break that another shows.** A folder has `+90@75`, and the
  first 60 lines of the same file. The reach drops to 4.75 m, but nothing names the short file. Should
  rule 9 cover this?
- A 7% fault behind wear (`+20@15 +4.5@75`), or `+6@75` at a gain of 80%. Neither has a caution.
- A partial short, `-9@55`, in one capture of two.
- A trace that's overwritten but keeps its size and time, in 4 runs of 150.

A sound car is refused:
- Wear under the threshold, with an open end. Reference `+100@125`, trace `+4@15 +92.2@125`. The message
  blames the far end. Wear of 6% passes.
- Wear beside the tester, with `--align`: `+8@8` at a gain of 108%.
- Wear that's in one capture of a folder and not in another.
- A square pulse of three samples that's half a sample late, with `--align`.

A fault has the wrong kind, or isn't listed:
- A partial short at the plug joins the wear before it, and reads as an upright "poor connector":
  `+20@32 -6.4@35`.
- With a pulse of four cycles, of five samples each, a break 60.5 samples on reads as a full short.
- A cut at a splice reads as a damaged wire, with a caution. Of two lost branches, one is listed.

## 2027-01-08, at e7d82c7
The code is the same as above, and this review looked where that one didn't. Tried on the built program:
- 31,000 simulated cables, with five shapes of pulse up to 30 samples wide, and blur: faults beside an
  open end, a splice, another fault or the lead's wear, lost branches, and a velocity that has drifted.
- 4,000 sound cables with noise in the reference too, white or smoothed, as files and as folders.
- 1,500 pairs of captures on the `--no-avx512` build as well. Every answer was the same.
- 10,000 captures, 1,100 large ones, 200,000 connectors, and folders with a pulse of 65,536 samples.
  None took over 9 s, and nothing in this review crashed.

The runs below are written as above, but have no `--lead` unless they give one. Some use this capture,
whose pulse is 20 samples wide. `{6: 100}` is an echo of 100% at 6 m.

```python
import random

def bell(echoes, noise=0, seed=0, smooth=1):
    rng = random.Random(seed)
    hiss = [rng.gauss(0, noise) for _ in range(1000 + smooth)]
    peaks = {0: 100, **echoes}.items()
    return [round(sum(hiss[i:i + smooth]) / smooth**0.5
                  + sum(10 * h * 2**-((i - 100 - 10 * m) / 10)**2 for m, h in peaks))
            for i in range(1000)]
```

### Bugs, worst first
1. **Noise of 3% in the reference makes connectors beyond an open end healthy, with no caution.**
   README.md allows that only for an end "so near that it runs into the pulse". This one is three
   widths away, and of noise it only says that it shortens the reach or overstates a fault.
   - Reference `bell({6: 100}, 30, 0)`, trace `bell({6: 100}, 30, 1)`. The connectors at 6 and 8 m
     should be out of reach, as they are with a noise of 20. Both are healthy, and "The test reaches
     69.63 m" on a cable of 6 m. Of 200 seeds, 33 did that.
   - That reference, and a cut at 3 m: `bell({3: 100}, 30, 1)`. It should be a full break, as it is
     with a noise of 20. It's refused, since "the traces differ before the pulse is sent".
   - Averaging, which is the cure for noise, can be refused too. The references are `bell({}, 40, s)`
     for s from 0 to 15, and the traces for 16 to 31. There should be no faults, as there are if the
     first reference is moved to the end. It says that "the capture ends too soon after the pulse",
     with 880 samples to go. About half of such folders are refused.
2. **A poor connector at the car's plug is left out with the wear before it, with exit 0.** Use
   `--lead 1.04`, and the trace `+15@12 +6@15 +4@16`. That's wear 34 cm before the plug, and a 14% fault
   at the plug, which lies between two samples. The ticket lists a fault that "reaches the plug, even
   just", and without `+15@12` this same echo is listed, at 8.6%. It says "No faults found.", and the
   plug is healthy. Of 2,000 simulated faults at the plug with wear close by, 9 were lost.
3. **A break at one of the reference's upright echoes is missed, and a connector beyond it is healthy.**
   Reference `-33.3@25 -14.8@45 +5.5@65`, trace `-33.3@25 -14.8@45 +10.3@65`. The connector at 6 m now
   returns 52% of what reaches it, and that trace is a full break if the reference lacks `+5.5@65`. By
   SPEC.md, and rules 3 and 7 of NOTES.md, 8 m mustn't be healthy. It says "No faults found.", and all
   are healthy. So it does for `+47@45` against a trace of `+51@45`. The break has to be a weak one.
4. **Smooth noise gives a sound cable faults, without the caution about noise.** A scope's noise is like
   that when it samples faster than its bandwidth. Reference `bell({}, 20, 0, 10)`, trace
   `bell({}, 20, 1, 10)`. NOTES.md calls for the caution if the noise "could reach the threshold". It
   lists a partial short at 40.49 m, with no caution, and exits with 1. Of 200 cables with such noise,
   73 got a fault, and none got that caution.
5. **One fault just before an open end is listed as two, and the false one comes first.** Each should
   be one fault at 8.00 m, as it is if the end is terminated. There's a caution to terminate the end,
   but it only doubts a fault's kind.
   - A dead short: reference `bell({9.5: 100})`, trace `bell({8: -100})`. Fault 1 is a poor connector
     at 4.36 to 6.90 m, where nothing is wrong.
   - A cut, with a square pulse of 20 samples of 1000, in captures of 400: reference `+100@88`, trace
     `+100@85`. Fault 1 is a partial short at 4.75 to 7.32 m. The break is "most likely 6.30 m", so the
     mechanic is sent to the connector at 6 m, though the cut is at the one at 8 m.

### Gaps, for the owner to decide
README.md names these, at least in part:
- **With `--align` or a folder, a trace that's triggered after its pulse hides a full break.** Take
  `+90@35` without its first 8 lines. The break's echo is lined up as the pulse, so it says "No faults
  found.", and the connectors beyond 3 m are healthy. The only sign is a delay of 22 samples. README.md
  says that a capture has to show the pulse, but only warns of a false fault if it doesn't.
- A pulse with a slow tail reaches far. With 1000, 800, 640 and so on, which is 4 samples wide, an open
  end at 1.8 m (`+100@23` in both) runs into the pulse, and every connector is healthy.
- One lost branch can make a healthy open end a "full break", with two cautions, if a bounce fell on
  the end's echo in the reference. Reference `-33.3@35 -14.8@55 -6.6@65 +6.4@75`, trace
  `-33.3@35 -14.8@65 +19.8@75`. That follows the rule on growth, but README.md's causes leave it out.

Nothing names these:
- **A clipped capture gets no warning.** With both captures clipped at 500, a break at the tester
  (`+100@5`) leaves every connector healthy, and a lesser fault (`+40@45`) reads as a full break.
- The velocity may be 3% off, but has to be the same in both captures. On sound cables, a drift of 1%
  between them gave a fault at a third of the splices, and a fault or a refusal at 95% of the open ends.
  Reference `-33.3@55`, trace `-33.3@56` gives two faults, with cautions.
- A 50 ohm lead on a 120 ohm bus returns 41% at the plug, and passes 83% out and back. The rule for
  dimming takes that as 35%, so a 22% poor connector reads as a full break, with no caution. Use
  `--lead 3`, reference `+41@35`, trace `+41@35 +18.3@75`.
