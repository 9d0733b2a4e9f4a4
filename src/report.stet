// Writes an inspection out for the mechanic.
import printf
import ./cable { Metres }
import ./connectors { Connector }
import ./faults { Fault }
import ./fit { Fit }
import ./inspection { Inspection }

type Percent = Decimal(1)
type Samples = Decimal(2)

// What comes before the report's text, which is nothing unless the captures were lined up.
pub fn heading(fits: [Fit]) -> Text {
  if fits.is_empty() { return "" }
  delays = span(fits.map(one => Samples.units(one.delay)))
  gains = span(fits.map(one => Int(one.gain)))
  "Lined up {fits.size} captures: delays {delays} samples, gains {gains}%.\n\n"
}

fn span<T: Ordered + Shown + Copy>(values: [T]) -> Text {
  in_order = values.sorted()
  "{in_order[0]} to {in_order[values.size - 1]}"
}

pub fn text(inspection: Inspection) -> Text {
  var out = ""
  if inspection.faults.is_empty() { out.add("No faults found.\n\n") }
  for index, fault in inspection.faults { out.add("Fault {index + 1}: {describe(fault)}\n") }

  for caution in cautions(inspection) { out.add("Caution: {caution}\n\n") }

  out.add("Connectors:\n")
  for check in inspection.checks {
    distance = "{check.connector.distance}".pad_start(7)
    out.add("{distance} m  {check.verdict.label.pad_end(14)}  {name(check.connector)}\n")
  }

  out.add("\n{conclusion(inspection)}\n")
  out
}

fn describe(fault: Fault) -> Text {
  echo = fault.reflection.echo
  percent = Percent.units(fault.reflection.strength)
  (near, far, likely) = (in_car(fault.range.near), in_car(fault.range.far), in_car(fault.distance))
  """
    {fault.kind.label}
      Distance      {near} to {far} m, most likely {likely} m
      Access point  {name(fault.access_point)}, at {fault.access_point.distance} m
      Echo          {echo.polarity().name}, {percent}% of the pulse, at sample {echo.at}

    """
}

// A place in the test lead is given as the plug.
fn in_car(distance: Metres) -> Metres { max(distance, 0) }

fn cautions(inspection: Inspection) -> List<Text> {
  var found = List<Text>()
  if inspection.noise is some(strength) {
    found.push("noise could pass for an echo of {Percent.units(strength)}%. Average more captures.")
  }

  if inspection.far_end is some(end) and inspection.faults.any(fault => fault.range.far >= end) {
    found.push("a fault's echo overlaps the far end's, so its kind is unsure. Terminate that end.")
  }

  if inspection.faults.first() is some(first) and first.is_at_tester {
    found.push("a changed trigger or gain can pass for a fault at the tester. Check the settings.")
  }

  for index, fault in inspection.faults {
    if fault.is_at_splice and not fault.kind.blocks {
      found.push(
        "fault {index + 1} is at a splice, so its kind is unsure, and any fault behind it may be false."
      )
    }
  }

  for index, fault in inspection.faults {
    if fault.is_in_lead() {
      found.push("fault {index + 1} is in the test lead, and not in the car. Replace the lead.")
    }
  }

  if inspection.first_may_be_wear {
    found.push("a worn lead can pass for fault 1. Test again on a good lead.")
  }

  found
}

fn name(connector: Connector) -> Text { printf.replace_control_chars(connector.name) }

fn conclusion(inspection: Inspection) -> Text {
  if inspection.faults.first_where(fault => fault.kind.blocks) is some(fault) {
    return "Nothing beyond the {fault.kind.label} was tested. Repair it, and test again."
  }

  distance = in_car(inspection.reach.distance)
  reach = "The test reaches {distance} m, where {inspection.reach.limit.label}."
  if inspection.faults.is_empty() { return reach }
  "A fault can hide others behind it, so test again after the repair.\n{reach}"
}
