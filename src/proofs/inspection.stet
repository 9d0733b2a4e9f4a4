// Why being wary of each echo that was found covers every place where the pulse matches.
part of inspection

proof fn echoes_alert(
  found: Inspection,
  changes: Residue,
  findings: Findings,
  wire: Cable,
  threshold: Threshold,
) {
  spec sent = findings.sent

  require changes.found.is_empty(), changes.shape == sent.shape
  require changes.echoes(threshold, threshold) == findings.changed
  require findings.changed.is_empty() or not found.faults.is_empty()
  require every echo in findings.changed { found.is_wary_of(echo.at - sent.start, wire) }

  claim is_alert(found, changes, sent, wire, threshold)

  prove every at in 0..changes.positions() {
    if changes.strength(at).abs() >= threshold {
      not found.faults.is_empty() and found.is_wary_of(at + sent.shape.size - 1 - sent.start, wire)
    }
  } by {
    pursuit.nothing_loud_is_missed(changes, threshold, findings.changed, at)
  }
}
