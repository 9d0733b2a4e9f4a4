// The whole test of one cable: from two traces to its faults, and a verdict on each connector.
part proofs/inspection

import io
import ./cable { Cable, Metres, Range }
import ./connectors { Connector, Connectors }
import ./echoes { Echo, Threshold, TooMuchEnergy }
import ./evidence { Evidence }
import ./faults { Fault }
import ./noise
import ./pulse { Pulse }
import ./pursuit { Residue }
import ./reach { Reach }
import ./reflections { Reflection }
import ./setup { Setup }
import ./signal { Difference, OwnEchoes }
import ./survey { Survey }
import ./template { Template }
import ./trace { Level, Trace, reads_agree }
import ./wear { Wear }

pub table Verdict | label: Str {
  healthy         | "healthy"
  suspect         | "suspect"
  behind_fault    | "behind a fault"
  blocked         | "not tested"
  out_of_reach    | "out of reach"
  too_near        | "too near"
}

pub data Check { connector: Connector, verdict: Verdict }

pub type Inspection {
  pub readonly faults: List<Fault>,
  pub readonly reach: Reach,
  pub readonly checks: List<Check>,
  // How strong an echo noise could fake, if that's enough to be reported.
  pub readonly noise: Int?,
  // Where the range of the reference's open or shorted end begins. The reach may stop before it.
  pub readonly far_end: Metres?,
  pub readonly wear: Wear,
  // The first fault could be one of the reference's echoes, dimmed by more wear than was found.
  pub readonly first_may_be_wear: Bool,
}
  // This doesn't depend on a fault's kind, so it holds for a break that was taken for less.
  claim every check in @checks {
    if check.verdict is :healthy {
      check.connector.distance < @reach.distance
        and every fault in @faults { check.connector.distance < fault.range.near }
    }
  }

// Lining up can hide a lesser fault beside the tester, so nothing is healthy as far as `limit`.
pub fn Inspection.mark_too_near(edit self, limit: Metres) {
  claim identical(@faults, old @faults), @checks.size == old @checks.size
  claim every i, check in @checks {
    was = (old @checks)[i]
    is_too_near = was.verdict is :healthy and was.connector.distance <= limit
    check.connector == was.connector
      and if is_too_near { check.verdict is :too_near } else { check.verdict == was.verdict }
  }

  for edit check in @checks {
    if check.verdict is :healthy and check.connector.distance <= limit { check.verdict = :too_near }
  }
}

// No connector is called healthy that could be as far off as an echo with this delay.
spec fn Inspection.is_wary_of(self, delay: Int, cable: Cable) -> Bool {
  every check in @checks {
    if check.verdict is :healthy { cable.compare(check.connector.distance.units, delay, 97) < 0 }
  }
}

pub table Refusal | message: LogLine {
  sizes_differ    | "the trace and the reference have different numbers of samples"
  noisy_reference | "the reference has more echoes than one pulse can cause, so check for noise or a second pulse"
  too_different   | "the traces differ by more than a fault can explain, so check for noise or a change of gain"
  misaligned      | "the traces differ before the pulse is sent, so check for noise or a change of trigger"
  echo_cut_off    | "there's an echo too near the end of the capture to read, so capture for longer"
  end_lost        | "the echo of the reference's far end is gone, so check for a terminator or a leak that absorbs the pulse"
  end_fainter     | "the echo of the reference's far end has grown fainter, so terminate that end and capture both again"
}

// The reference's own echoes count down to this strength, or to the threshold if that's lower.
const faintest_own_echo: Threshold = 20

pub fn inspect(
  trace: Trace,
  reference: Trace,
  connectors: Connectors,
  cable: Cable,
  threshold: Threshold,
) -> Inspection {
  // The answer is what `conclude` makes of what `search` finds, so their claims apply to it.
  claim if succeeds {
    last search returned findings
      and identical(result, conclude(findings, connectors, cable, threshold))
  }

  // A trace that's identical to the reference has no faults. It's only refused for something that's
  // wrong with the reference itself, or if a file can't be read.
  claim if reads_agree() and trace.heights() == reference.heights() {
    (succeeds and result.faults.is_empty())
      or fails pulse.Missing(_)
      or fails Refusal(:noisy_reference)
      or fails io.Error(_)
  }

  // Say that the difference matches the pulse at the threshold somewhere. Then there's a fault, and
  // no connector is called healthy from a pulse's length after that place on. That's unless the
  // test lead has an echo.
  claim if succeeds and reads_agree() {
    last search returned findings
      and (findings.has_echo_in_lead(cable)
        or is_alert(
          result,
          changes_in(trace, reference, findings.sent),
          findings.sent,
          cable,
          threshold,
        ))
  }

  findings = search(trace, reference, threshold)
  found = conclude(findings, connectors, cable, threshold)
  proof if reads_agree() and not findings.has_echo_in_lead(cable) {
    echoes_alert(found, changes_in(trace, reference, findings.sent), findings, cable, threshold)
  }

  found
}

spec fn is_alert(
  found: Inspection,
  changes: Residue,
  sent: Pulse,
  cable: Cable,
  threshold: Int,
) -> Bool {
  every at in 0..changes.positions() {
    if changes.strength(at).abs() >= threshold {
      not found.faults.is_empty() and found.is_wary_of(at + sent.shape.size - 1 - sent.start, cable)
    }
  }
}

// All that's learned from the samples.
data Findings {
  size: Size,  // How many samples each trace has.
  sent: Pulse,
  own: List<Echo>,      // The echoes in the reference,
  changed: List<Echo>,  // and those in the difference.
  noise: Int?,
  lead_in: Level,  // The difference at the last sample before the pulse.
}

// The difference has an echo from before the plug, even if the pulse is 3% fast. With no lead, it
// never has.
spec fn Findings.has_echo_in_lead(self, cable: Cable) -> Bool {
  any echo in @changed { cable.compare(0, echo.at - @sent.start, 103) > 0 }
}

// The echoes that the plain version finds in the reference, or none if they have too much energy.
spec fn plain_own(reference: Trace, sent: Pulse, threshold: Threshold) -> [Echo]? {
  Residue { signal: signal.without_pulse(reference, sent), shape: sent.shape }.echoes(
    threshold,
    min(threshold, 20),
  )
}

spec fn changes_in(trace: Trace, reference: Trace, sent: Pulse) -> Residue {
  Residue { signal: signal.difference_of(trace, reference), shape: sent.shape }
}

fn search(trace: Trace, reference: Trace, threshold: Threshold) -> Findings {
  claim if succeeds and reads_agree() {
    result.size == trace.size
      and plain_own(reference, result.sent, threshold) == result.own
      and changes_in(trace, reference, result.sent).echoes(threshold, threshold) == result.changed
  }

  // It only refuses what the plain version does.
  claim if fails Refusal(why) and reads_agree() {
    match why {
      :sizes_differ => trace.size != reference.size
      :noisy_reference =>
        last pulse.find returned sent and plain_own(reference, sent, threshold) is none
      :too_different => last pulse.find returned sent
        and changes_in(trace, reference, sent).echoes(threshold, threshold) is none
      else => false
    }
  }

  claim if reads_agree() and trace.heights() == reference.heights() {
    if succeeds { result.changed.is_empty() } else { never fails Refusal(:too_different) }
  }

  if trace.size != reference.size { fail Refusal.sizes_differ }
  sent = pulse.find(reference)
  sought = Template(sent.shape)
  remains = OwnEchoes { reference, sent }
  own = echoes.find(remains, sought, threshold, faintest_own_echo) catch TooMuchEnergy(_) {
    fail Refusal.noisy_reference
  }

  difference = Difference { trace, reference }
  changed = echoes.find(difference, sought, threshold) catch TooMuchEnergy(_) {
    fail Refusal.too_different
  }

  faked = noise.strength_if_reported(difference, sent.start, sought, threshold)
  lead_in = difference.levels(sent.start - 1, sent.start)[0]
  Findings { size: reference.size, sent, own, changed, noise: faked, lead_in }
}

fn conclude(
  findings: Findings,
  connectors: Connectors,
  cable: Cable,
  threshold: Threshold,
) -> Inspection {
  spec given = Setup { cable, pulse: findings.sent, connectors }
  claim if findings.changed.is_empty() { succeeds and result.faults.is_empty() }
  claim if succeeds { result.accounts_for(findings.changed, given) }
  claim if succeeds and not findings.has_echo_in_lead(cable) { result.wear.changes.is_empty() }
  claim if succeeds { result.locates_faults(findings.changed, given) }
  claim if succeeds { result.checks.map(check => check.connector) == connectors }
  claim if succeeds {
    survey = Survey(reflections.gather(findings.own, findings.sent.width), given)
    changes = reflections.gather(findings.changed, findings.sent.width)
    result.wear.is_plausible(changes, survey, given)
      and result.stays_in_reach(findings.size, survey, given, threshold)
  }

  evidence = findings.evidence(connectors, cable, threshold)
  lead_wear = wear.find(evidence)
  if refusal(evidence, lead_wear, findings.lead_in) is some(why) { fail why }

  found = faults.diagnose(evidence, lead_wear)
  ranges = lead_wear.unexplained(evidence).map(change => evidence.setup.range(change))
  prove every echo in findings.changed {
    (any change in lead_wear.changes { change.covers(echo.at) })
      or (any range in ranges { cable.covers(range, echo.at - findings.sent.start) })
  }

  reached = reach.find(evidence, lead_wear, distance => doubt(distance, found, ranges) is none)
  checks = connectors.map(connector => Check {
    connector,
    verdict: judge(connector.distance, found, ranges, reached),
  })

  Inspection {
    first_may_be_wear: found.first() is some(first)
      and wear.could_be_missed_wear(first.reflection, evidence),
    faults: found,
    reach: reached,
    checks,
    noise: findings.noise,
    far_end: evidence.survey.end.map(end => evidence.setup.range(end).near),
    wear: lead_wear,
  }
}

// Any echo that isn't put down to wear means a fault, and a healthy connector is nearer than all
// such echoes, listed or not.
spec fn Inspection.accounts_for(self, changed: [Echo], setup: Setup) -> Bool {
  every echo in changed {
    (any change in @wear.changes { change.covers(echo.at) })
      or (not @faults.is_empty() and @is_wary_of(echo.at - setup.pulse.start, setup.cable))
  }
}

// Each fault is an echo that was found, with that echo's distance and the nearest access point.
// It's inside its range, even if it really starts half of the pulse's width and a sample from
// there, and the velocity is 3% off.
spec fn Inspection.locates_faults(self, changed: [Echo], setup: Setup) -> Bool {
  margin = setup.pulse.width / 2 + 1
  every fault in @faults {
    echo = fault.reflection.echo
    changed.has(echo)
      and fault.is_placed_by(setup)
      and every at in echo.at - margin..=echo.at + margin {
        setup.cable.covers(fault.range, at - setup.pulse.start)
      }
  }
}

// A connector is only called healthy where a full break would have shown in `size` samples.
spec fn Inspection.stays_in_reach(
  self,
  size: Int,
  survey: Survey,
  setup: Setup,
  threshold: Threshold,
) -> Bool {
  last_start = size - 2 * setup.pulse.shape.size
  every check in @checks {
    if check.verdict is :healthy {
      reach.is_in_reach(check.connector.distance, last_start, survey, setup, threshold)
    }
  }
}

fn Findings.evidence(self, connectors: Connectors, cable: Cable, threshold: Threshold) -> Evidence {
  setup = Setup { cable, pulse: @sent, connectors }
  survey = Survey(reflections.gather(@own, @sent.width), setup)
  changes = reflections.gather(@changed, @sent.width)

  // An echo that runs off the end is misread, and leaves scraps up to a pulse's size before it.
  horizon = @size - 2 * @sent.shape.size

  // Gathering many echoes is slow, so it's skipped if there's no change to compare them with.
  loud = @own.filter(echo => echo.strength.abs() >= threshold)
  comparable = if changes.is_empty() {
    List<Reflection>()
  } else {
    reflections.gather(loud, @sent.width)
  }

  splices = survey.splices_among(comparable)
  Evidence { setup, threshold, horizon, changes, survey, comparable, splices }
}

// The first change decides whether the traces are refused. So does the first behind any wear, since
// wear doesn't excuse a change that would be refused on a good lead.
fn refusal(evidence: Evidence, lead_wear: Wear, lead_in: Level) -> Refusal? {
  first = try evidence.changes.first()
  if is_misaligned(first.echo, evidence.setup.pulse, lead_in) { return :misaligned }
  if refusal_of(first, evidence) is some(why) { return why }

  behind_wear = try lead_wear.unexplained(evidence).first()
  refusal_of(behind_wear, evidence)
}

// Whether the first change began before the pulse was sent. Noise can move an echo from the
// tester's own plug a little, so one that overlaps the pulse is told by the lead-in. One at the
// capture's first sample may have begun at any time before that.
fn is_misaligned(first: Echo, sent: Pulse, lead_in: Level) -> Bool {
  first.at == 0
    or first.at < sent.start - sent.width / 4
    or (first.at < sent.start + sent.shape.size and not sent.is_quiet_difference(lead_in))
}

// Refuses a change that's past the horizon, or that takes away some or all of the far end's echo.
// Something then absorbs or dims the pulse unseen, and that could be anywhere along the cable.
fn refusal_of(change: Reflection, evidence: Evidence) -> Refusal? {
  if change.echo.at > evidence.horizon { return :echo_cut_off }
  end = try evidence.comparable.first_where(one => one.echo == evidence.survey.end?.echo)
  if change.cancels(end, evidence.setup.pulse.width) { return :end_lost }
  if change.weakens(end, evidence.setup.pulse.width) { return :end_fainter }
  none
}

fn judge(distance: Metres, found: [Fault], ranges: [Range], reached: Reach) -> Verdict {
  claim (result is :healthy)
    == (distance < reached.distance
      and (every fault in found { distance < fault.range.near })
      and every range in ranges { distance < range.near })

  if doubt(distance, found, ranges) is some(verdict) { return verdict }
  if distance < reached.distance { :healthy } else { :out_of_reach }
}

// The verdict on a connector that's at or behind a change, or none if it's before them all. Even a
// lesser fault dims and muddles the echoes behind it, so nothing there is called healthy.
//
// `ranges` are those of all the changes that aren't down to the test lead's wear. One that isn't
// listed starts after the first fault, but a scrap can stretch its range to before that fault's.
fn doubt(distance: Metres, found: [Fault], ranges: [Range]) -> Verdict? {
  if found.any(fault => fault.range.has(distance)) { return :suspect }
  if found.any(fault => fault.kind.blocks and fault.range.near <= distance) { return :blocked }
  if found.any(fault => fault.range.near <= distance) { return :behind_fault }
  if ranges.any(range => range.near <= distance) { return :suspect }
  none
}
