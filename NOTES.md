# Notes

## Rules that must always hold
1. A trace that's identical to the reference yields no faults, lined up or not. It's only refused if a
   file can't be used, the reference has no usable pulse or too much energy in its own echoes, or a
   folder's captures don't agree with each other.
2. Upright and inverted echoes are never given the same diagnosis.
3. Nothing beyond a full break is declared healthy, within the limits that README.md gives. That holds
   even if the break was taken for a lesser fault, or the reference's counted echoes made it too faint
   to show.
4. Echo positions in samples match a plain version exactly.
5. The access point that I'm sent to is the nearest one on my list.
6. A listed fault in the car lies inside its range, counted from the plug, within the limits that
   README.md gives.
7. A healthy splice isn't listed as a fault just because a branch before it has come off, within the
   limits that README.md gives.
8. A break that stands clear of the noise in any one capture is never averaged away, as far as all the
   captures reach.
9. A fault found in the lead that returns a quarter or more of what reaches it is never left out.

## Other rules
These use the terms that README.md explains. A *change* is an echo in the difference between the trace
and the reference.

### Input
- If a trace's file changes while the program is using it, the program reads it again and starts over.
  One that's under 128 KB, or that's replaced by renaming, is used as it was when it was opened.
- Each trace is measured from its own median, so a drifting baseline isn't a fault.
- The connector list can't be empty, and its lines may end in LF, CR LF or CR. Its distances are rounded
  to the centimetre.

### The pulse
- The pulse is cut out of the reference. It's the first thing there to reach half of the greatest
  height, out to where it stays under 5% for longer than a sample plus a quarter of the way from where
  it first reached half. It may point either way.
- Behind a sample that's under 5%, the pulse only goes on from one that's *clear of the noise*. That
  takes a quarter of the height, or eight times the lower quartile of the sizes of the second
  differences in the reference's last 4,096 samples (about six standard deviations), whichever is less.
- A pulse may last for at most 65,536 samples, which keeps the search's sums within 64 bits.

### Echoes
- An echo's sample is where its shape starts, counted from 0. Of equal echoes, the earlier is
  subtracted first.
- Two echoes are *close* if they start within a pulse's width plus a sample of each other. An echo that's
  close to one that was found before it joins that one's fault, and widens its range. If their
  polarities differ, it only does so at a third of the strength or less. It's then a *scrap* of the
  other polarity, which gets no diagnosis and adds no strength.
- A change *opposes* one of the reference's echoes if it has the other polarity, and starts within a
  quarter of the pulse's width plus a sample of it. It *cancels* the echo if it also has its strength
  to within a quarter, and *weakens* it if it has less. For those two, the reference's echoes that are
  under the threshold are left out.
- The reference's echoes that are allowed for are *counted*. Those under the threshold never cause a
  refusal. If they would use up the energy limit, the rest go uncounted.
- Each counted echo, from the pulse's start up to but not including the reference's open or shorted
  end, dims the echoes behind it that aren't close to it. One that returns a share s of what reaches it
  leaves (1 − s)². It's a splice if s is a tenth or more.
- That end is the first of the reference's echoes to return half of what reaches it, allowing for the
  same dimming and `--loss`.

### Faults
- Of two connectors that are equally near a fault, the one on the tester's side is its access point.
- A fault's kind allows for the reference's dimming, for `--loss` and for the faults and wear before it.
- No fault is listed behind a full break or short, or within two pulse lengths of the capture's end.
- Behind a listed lesser fault, the reference's open or shorted end growing fainter isn't a fault, and
  nor is anything past that end. Nor is another of its echoes growing fainter, by no more than the
  faults before it and one more at the threshold could cause, whatever the cable's loss.
- An echo that joins an unlisted fault behind a listed one still makes the connectors from there on
  suspect, if they're before the first listed fault's range.
- A splice is *lost* if a listed lesser fault or wear cancels its echo. For the kinds of the faults
  behind it, neither the splice nor that fault dims anything.
- An echo that a cancelled splice dimmed may grow. A close change with its polarity isn't listed if the
  two together are at most the threshold above what it would be without the lost splices' dimming. Nor
  is it if they're at most the threshold above what the faults and wear would leave of it without any
  cancelled splice's dimming, even one that an unlisted change cancels, as a second lost branch does.

### The reach
- The reach ends at the first of these places, where an echo counts from its range's near end:
  1. Two pulse lengths before the end of the capture.
  2. The reference's open or shorted end.
  3. Where the reference's echoes and `--loss` together leave less than twice the threshold, rounded
     down to the centimetre. Lost splices count too.
  4. Where they would do so with the threshold divided by what the wear lets through, and rounded up.
  5. Any of the reference's upright echoes, from the pulse's start on, that would return half of what
     reaches it with the threshold and the changes close to it added, allowing for any wear before it.

  The last two only apply if a connector from there on would otherwise be called healthy.

### Refusals and cautions
- The traces are refused if they have different sizes and aren't lined up, differ before the pulse is
  sent, or hold over five times the pulse's energy in echoes.
- They differ before the pulse if the first change is at sample 0, or starts over a quarter of the
  pulse's width before it. They also do if that change overlaps the pulse, and the last sample before
  the pulse differs by a tenth of its height or more, and by enough to be clear of the noise.
- They're also refused if the first change, or the first that wear doesn't explain, is within two pulse
  lengths of the capture's end, or cancels or weakens the reference's open or shorted end. A stronger
  change there is a fault.
- The report's cautions come in this order, each with a blank line after it:
  1. The noise before the pulse could reach the threshold.
  2. A fault's range overlaps the reference's open or shorted end, or lies beyond it.
  3. The first listed fault's range begins at the tester, where a changed trigger or gain could pass
     for it.
  4. One for each listed lesser fault whose echo is close to a splice's.
  5. One for each listed fault whose whole range is in the lead.
  6. With a `--lead` over 0, the first listed fault weakens one of the reference's echoes.

### The test lead
- Each range, likely distance and reach is worked out and rounded from the tester, and then has the lead
  subtracted. A connector at 0.00 m is judged by that figure, even if it's below zero.
- In deciding whether a fault in the lead returns a quarter, all the echoes that are close to it are
  added to it, whichever way up, from the difference and from the reference. Its kind doesn't count them.
- Before the first listed fault, wear explains these changes, which then make no connector suspect:
  - One that opposes one of the reference's echoes, has no more scraps of the other polarity than it
    has, and leaves it less than the threshold fainter than the wear should. The open or shorted end has
    to keep over three quarters of what the wear should leave instead.
  - One past that end that's no stronger than the wear's percentages, added up, of the end's echo. So 6%
    wear and a 50% end excuse 3%.

### Lining up and averaging
- A folder's captures are the regular files directly in it, and the links to them, whose names don't
  begin with a dot, in byte order of name. A link that leads nowhere is refused. A lone file counts as a
  folder of one.
- Heights count from each capture's own baseline, and follow a Catmull-Rom spline through its samples,
  with a 0 for each sample outside the capture.
- A capture's *rise* is its first sample to reach half of the height of the first reference's pulse,
  either way up. That's the pulse's own height, even if an echo is taller. One with no rise is refused.
- Its *delay* is in hundredths of a sample, and positive if it's late. It's within half of the pulse's
  width, rounded down, plus a sample of how much later it rises than the first reference. Its *gain* is
  any whole percentage but 0, so a capture that's upside down has a negative one, and is refused.
- The pair is the one that, once undone, leaves the least sum of squared differences over the pulse's
  samples, before any rounding. Ties go to the gain nearest 100, then the delay nearest 0, then the
  lower gain and delay.
- Lined-up heights and means are rounded to whole numbers, halves away from zero. Any that span over
  98,303 are refused, and in a folder of several, so are any that are further than that from their
  baseline. Only the samples that all captures reach count, and they have the first reference's numbers.
- A difference from the mean is one of heights as they are. When the two means are examined, each is
  measured from its own median, as any trace is.
- A capture differs from its folder's mean if the strongest echo of the mean reference's pulse in their
  difference reaches the threshold, plus what the difference's noise could pass for. The strongest of
  all such captures is named. Of equals it's the first, with traces before references.
- Each capture is then examined in place of its folder's mean, with the threshold raised by the noise.
  It's refused in the same words if that lists a full break, or a fault in the lead, that's neither in
  the range of a fault that the means give, nor behind a full one. So it is if it finds the far end's
  echo gone, and the means give no fault.
- If the means give no fault whose range begins in the pulse, a lined-up trace doesn't match the
  reference if either of these starts in the pulse or at the next sample:
  - An upright echo of 25% plus the noise, which may be a break that lining up has dimmed.
  - Upright wear, where the trace's gain times the pulse and that echo together is 116% or more. That's
    a break of 45% at a gain of 80%.
- Of several captures that can't be read or don't match, the first is named, with traces first.
- A connector is too near if it's within the mean reference's pulse's width plus a sample of the tester.
