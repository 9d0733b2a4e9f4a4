# Reviews

## 2027-01-08, at 5bce532
Tried on the built program:
- 45,000 simulated cables with bounces, with and without splices, open ends, wear and `--align`. These
  and some cases made by hand gave all that's listed below. None crashed.
- 2,000 folders with a break in just one capture. All were refused.
- 300 pairs of files in three spellings, some with a damaged line; odd connector lists and options;
  pipes, links, nested folders, a full disk, and a trace that's rewritten during the run.
- Ten million samples, a pulse of 65,536 samples, and 40,000 echoes. None took over 3 s.

Each run below has `--rate 1000 --velocity 0.667 --lead 3`, unless it gives another lead, and connectors
at 0, 2, 4, 6 and 8 m. A capture has 200 samples of 0, with the pulse 500, 1000, 500 from sample 5.
`+6@15` adds 6% of the pulse from sample 15, and sums are rounded. A sample is 10 cm, so the plug is at
sample 35. Each echo is already dimmed by those before it. If no reference is given, it's the pulse alone.

### Bugs, worst first
1. **A little wear makes a plain fault in the car vanish, with exit 0.** The ticket only leaves out
   faults before the plug, and README.md says "Wear doesn't excuse more than it can cause". NOTES.md
   says so too at its top, though its rules for the lead then allow both of these.
   - A cut at 5 m, behind a junction of four cables, which returns half. Reference `-50@55`, trace
     `+6@15 -44.2@55 +22.1@85`. It should list a fault at 5.00 m and exit with 1, as it does on a good
     lead (`-50@55 +25@85`). It says "No faults found.", with no caution. The connectors from 2 m on
     are out of reach.
   - A leak that takes 70% of an open end's echo. Reference `+100@125`, trace `+6@15 +26.5@125`. That
     wear would leave 88%, so it should be refused as a fainter end, as it is on a good lead
     (`+30@125`). It says "No faults found.", and every connector is healthy.
2. **A sound car on a worn lead gets a fault at a healthy splice.** The reference is `-33.3@55`. The
   ticket and README.md both say that a sound car on a worn lead has no faults and healthy connectors.
   Each of these gives "poor connector" at 2.00 m, with the caution about a splice, leaves the rest
   "behind a fault", and exits with 1. Of 5,068 simulated sound cars, 272 got a fault from wear alone.
   - One worn spot by the tester's plug, with `--align`: `+10@6 -27@55`. It's right without `--align`.
   - A kink, with two opposite echoes 10 cm apart: `-10@15 +8.1@16 -21.8@55`.
   - Two worn spots just under the threshold: `+4.5@15 +4.1@25 -27.7@55`. Two of 10% pass.
3. **Lining up puts a fault outside its range, and names the wrong access point.** Use `--lead 0
   --align`, with connectors at 0.14 and 0.50 m. The trace has a partial short of 31% at 0.14 m, and a
   gain of 106%. These are samples 19 on, and the rest are 0.
   - Reference: 1 8 57 271 822 1601 2000 1601 822 271 57 8 1
   - Trace: 1 8 60 278 821 1515 1695 1063 265 -85 -86 -29 -5 -1

   By rule 6 of NOTES.md the range should hold 0.14 m. Without `--align` it does, and that connector
   is named. README.md only says that such a fault can be hidden. It lists the short
   at 0.19 to 0.62 m and sends the mechanic to 0.50 m, with no caution.

### Known gaps, for the owner to decide
README.md or NOTES.md names each of these, and each was seen.

A full break gives "No faults found.", with healthy connectors beyond it:
- In the lead, at a worn spot: `-20@15 +64@15`.
- In a long lead, with `--loss` left out: `+45@105` with `--lead 12`. `--loss 0.35` finds it.
- Beside the tester, with `--align`: `+50@5` at a gain of 80%. README.md says that it takes about that
  gain, but **on a worn lead, 96% did it.** That was a 70% break at the plug of a 0.3 m lead, with
  inverted wear of 17% at the tester, and a bell-shaped pulse 5 samples wide.
- In the car, beside a dimmed splice. Reference `-33.3@45 -14.8@85`, trace
  `+20@15 -21.3@45 -9.5@85 +6.3@86`.
- An open end that runs into the pulse: `+100@8` in both captures.

Other faults that give "No faults found.":
- **One capture that's cut short hides a break that another shows.** A folder has `+90@75`, and the
  first 60 lines of the same file. The reach drops to 4.75 m, but nothing names the short file. Should
  rule 9 cover this?
- A 7% fault behind wear (`+20@15 +4.5@75`), or `+6@75` at a gain of 80%. Neither has a caution.
- A partial short, `-9@55`, in one capture of two.
- A trace that's overwritten but keeps its size and time, in 4 runs of 150.

A sound car is refused:
- Wear under the threshold, with an open end. Reference `+100@125`, trace `+4@15 +92.2@125`. The message
  blames the far end. Wear of 6% passes.
- Wear beside the tester, with `--align`: `+8@8` at a gain of 108%.
- Wear that's in one capture of a folder and not in another.
- A square pulse of three samples that's half a sample late, with `--align`.

A fault has the wrong kind, or isn't listed:
- A partial short at the plug joins the wear before it, and reads as an upright "poor connector":
  `+20@32 -6.4@35`.
- With a pulse of four cycles, of five samples each, a break 60.5 samples on reads as a full short.
- A cut at a splice reads as a damaged wire, with a caution. Of two lost branches, one is listed.
