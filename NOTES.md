# Notes

## Open questions
- **Which instrument?** The spec names no file format. A trace is taken to be text with one whole
  number on each line, from a digitiser of up to 16 bits, and the sample rate is an option.
- **Where does the pulse shape come from?** The spec lists three inputs, and the pulse isn't one.
  It's cut out of the reference, so both captures have to show the pulse as it's sent.
- **How strong is a "full" break?** It's taken to be a fault that returns at least half of what
  reaches it. The shop should try that, and the 5% threshold, on cables with known faults.

## Rules that must always hold
1. A trace that's identical to the reference yields no faults.
2. Upright and inverted echoes are never given the same diagnosis.
3. Nothing beyond a full break is declared healthy, even if the break was taken for a lesser fault.
4. Echo positions in samples match a plain version exactly.
5. The access point that I'm sent to is the nearest one on my list.
6. A fault lies inside the distance range that's reported for it.
