# Notes

## Open questions
- If one capture of a folder has a fault of a quarter or more in the lead, and the mean has only wear
  there, that capture is refused, to keep rule 11. Would you rather go by the mean?

## Rules that must always hold
1. A trace that's identical to the reference yields no faults, lined up or not. It's only refused if a
   file can't be used, the reference has no usable pulse or too much energy in its own echoes, or a
   folder's captures don't agree with each other.
2. Upright and inverted echoes are never given the same diagnosis.
3. Nothing beyond a full break is declared healthy, even if the break was taken for a lesser fault,
   within the limits that README.md gives.
4. Echo positions in samples match a plain version exactly.
5. The access point that I'm sent to is the nearest one on my list.
6. A listed fault in the car lies inside its range, counted from the plug, within the limits that
   README.md gives.
7. A connector beyond a full break is never called healthy because the reference's counted echoes
   made that break too faint to show.
8. A healthy splice isn't listed as a fault just because a branch before it has come off, within the
   limits that README.md gives.
9. A break that stands clear of the noise in any one capture is never averaged away, as far as all the
   captures reach.
10. Without `--lead`, or with 0, no fault is left out as the lead's, and distances are from the tester.
11. A fault found in the lead that returns a quarter or more of what reaches it is never left out.

## Other rules
- The pulse is cut out of the reference. It's the first thing there to reach half of the greatest
  height, out to where it stays under 5% for longer than a sample plus a quarter of the way from where
  it first reached half. It may point either way, and "upright" means the same way as the pulse.
- Behind a sample that's under 5%, the pulse only goes on from one that's *clear of the noise*. That
  takes a quarter of the height, or eight times the lower quartile of the sizes of the second
  differences in the reference's last 4,096 samples, whichever is less.
- A pulse may last for at most 65,536 samples, which keeps the search's sums within 64 bits.
- If a trace's file changes while the program is using it, the program reads it again and starts over.
  One that's under 128 KB, or that's replaced by renaming, is used as it was when it was opened.
- Each trace is measured from its own median, so a drifting baseline isn't a fault.
- An echo's sample is where its shape starts, counted from 0. Of equal echoes, the earlier is
  subtracted first.
- A range allows for half of the pulse's width plus a sample, and for a velocity that's 3% off.
- An echo within a pulse's width plus a sample of one that was found before it joins that one's fault,
  and widens its range. If their polarities differ, it only does so at a third of the strength or
  less, and then it gets no diagnosis and adds no strength.
- The reference's echoes that are under the threshold never cause a refusal. If they would use up the
  energy limit, the rest go uncounted. They're also left out in deciding whether a change just cancels
  the far end, so an end that's under the threshold is never taken to be lost or fainter. Nor is such a
  splice taken to be lost.
- A change *just cancels* an echo if it has the other polarity, starts within a quarter of the pulse's
  width plus a sample of it, and has its strength to within a quarter.
- Each of the reference's own echoes, from the pulse's start up to but not including its open or
  shorted end, dims what lies behind it. One that returns a share s of what reaches it leaves
  (1 − s)². It only dims echoes that start more than a pulse's width plus a sample after it.
- A *splice* is one of those echoes that returns a tenth or more of what reaches it.
- A fault's kind allows for that dimming, for `--loss` and for the faults before it. Its percentage
  allows for nothing.
- A splice is *lost* if a listed lesser fault just cancels its echo. For the kinds of the faults behind
  it, neither the splice nor that fault dims anything. The reach still allows for it.
- Another of the reference's echoes that a lost splice dimmed may grow. A change with its polarity,
  within a pulse's width plus a sample of it, isn't listed if the two together are at most the
  threshold above what it would be without the lost splices' dimming.
- It may also grow behind a splice that an unlisted change just cancels, such as a second lost branch,
  which stays unlisted. Then the limit is the threshold above what the listed faults would leave of
  it, without any cancelled splice's dimming.
- The reference's open or shorted end is the first of its echoes to return half of what reaches it,
  allowing for the same dimming and `--loss`.
- No fault is listed behind a full break or short. Behind a listed lesser fault, the reference's open
  or shorted end growing fainter isn't a fault, and nor is anything past that end. Nor is another of its
  echoes growing fainter, by no more than the faults before it and one more at the threshold could
  cause, whatever the cable's loss.
- An echo that joins an unlisted fault behind a listed one still makes the connectors from there on
  suspect, if they're before the first listed fault's range.
- The test's reach ends at the first of: two pulse lengths before the end of the capture, an open or
  shorted end in the reference, and where the reference's echoes and `--loss` together leave less than
  twice the threshold, rounded down to the centimetre. Each echo counts from its range's near end.
- If a connector from there on would otherwise be called healthy, the reach also ends at any of the
  reference's upright echoes, from the pulse's start on, that could be a break. It could if, in the trace
  and with the threshold added, it returns half of what reaches it, allowing for any wear before it. Its
  strength in the trace is the reference's, plus the changes found within a pulse's width plus a sample.
- Connectors that are out of reach or too near don't change the exit code.
- Connector distances are rounded to the centimetre, and the list can't be empty. Of two connectors
  that are equally near a fault, the one on the tester's side is its access point.
- There's no diagnosis, and the exit code is 2, if the traces have different sizes and aren't lined up,
  differ before the pulse is sent, or hold over five times the pulse's energy in echoes. The same goes
  if the first echo is within two pulse lengths of the capture's end, or just cancels the reference's
  far end. It's also refused if it has the place and polarity for that but is too weak, though it could
  be a real fault there. A stronger one is a fault.
- The traces differ before the pulse if the first echo is at sample 0, or starts over a quarter of the
  pulse's width before it. They also do if that echo overlaps the pulse, and the last sample before the
  pulse differs by a tenth of its height or more, and by enough to be clear of the noise.
- The report's cautions come in this order, each with a blank line after it:
  1. The noise before the pulse could reach the threshold.
  2. A fault's range overlaps the reference's open or shorted end, or lies beyond it.
  3. The first listed fault's range begins at the tester, where a changed trigger or gain could pass
     for it.
  4. One for each listed lesser fault whose echo is within a pulse's width plus a sample of a splice's.
  5. One for each listed fault whose whole range is in the lead.
  6. With a `--lead` over 0, the first listed fault has the place and polarity to just cancel one of the
     reference's echoes, but is too weak to. Echoes under the threshold are left out, as for a lost splice.

### The test lead
- `--lead` is from 0 to 100 m, with at most two decimals. Each range, likely distance and reach is
  worked out and rounded from the tester, and then has the lead subtracted. One that's below zero is
  printed as 0.00, but a connector at 0.00 m is judged by the real figure.
- A fault whose range ends before the plug is *wear*, and is left out, unless it returns a quarter or
  more of what reaches it. For that, all other echoes within a pulse's width plus a sample are added to
  it, whichever way up, from the difference and from the reference. Its kind doesn't count them.
- Wear counts as a listed fault does for the kinds of those behind it, and for an echo's growth.
- Behind wear alone, one of the reference's echoes may be fainter than the wear should leave it by less
  than the threshold. Its open or shorted end has to keep over three quarters of what the wear should
  leave. Such a change has to start within a quarter of the pulse's width plus a sample of that
  echo, and have no more scraps of the other polarity than it has.
- Behind wear alone, a change is only excused for being past that end if it's no stronger than the
  wear's percentages, added up, of the end's echo. A change that wear explains makes no connector
  suspect.
- The first change that wear doesn't explain is refused as a first echo is: if it's too near the
  capture's end, or it takes away the far end's echo.
- Wear shortens the reach only if a connector would otherwise be called healthy where it could hide a
  break. That's where too little of the pulse is left, with the threshold divided by what the wear lets
  through and rounded up.
- Wear at the tester gets no caution.

### Lining up and averaging
- A folder's captures are its regular files and the links to them, in byte order of name. A link that
  leads nowhere, or out of the folder, is refused. A lone file counts as a folder of one.
- Heights count from each capture's own baseline, and follow a Catmull-Rom spline through its samples,
  with a 0 for each sample outside the capture.
- A capture's *rise* is its first sample to reach half of the height of the first reference's pulse,
  either way up. That's the pulse's own height, even if an echo is taller.
- Its *delay* is in hundredths of a sample, and positive if it's late. It's within half of the pulse's
  width, rounded down, plus a sample of how much later it rises than the first reference. Its *gain* is
  any whole percentage but 0, so a capture that's upside down has a negative one, and is refused.
- The pair is the one that, once undone, leaves the least sum of squared differences over the pulse's
  samples, before any rounding. Ties go to the gain nearest 100, then the delay nearest 0, then the
  lower gain and delay.
- Lined-up heights and means are rounded to whole numbers, halves away from zero. Any that span over
  98,303 are refused, and in a folder of several, so are any that are further than that from their
  baseline. Only the samples that all captures reach count.
- A difference from the mean is one of heights as they are. When the two means are examined, each is
  measured from its own median, as any trace is.
- A capture differs from its folder's mean if the strongest echo of the mean reference's pulse in their
  difference reaches the threshold, plus what the difference's noise could pass for. The strongest of
  all such captures is named. Of equals it's the first, with traces before references.
- Each capture is then examined in place of its folder's mean, with the threshold raised by the noise.
  It's refused in the same words if that lists a full break, or a fault in the lead, that's neither in
  the range of a fault that the means give, nor behind a full one. So it is if it finds the far end's
  echo gone, and the means give no fault.
- A lined-up trace doesn't match the reference if an upright echo of 25% plus the noise starts in the
  pulse or at the next sample, and the means give no fault whose range begins in the pulse.
- Nor does it match if upright wear starts there, and the trace's gain times the pulse and that echo
  together is 116% or more. That's a break of 45% at a gain of 80%.
- Of several captures that can't be read or don't match, the first is named, with traces first.
- `too near` goes by the width of the mean reference's pulse, and the distance from the tester.
