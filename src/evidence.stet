// All that the rules on wear, faults and the reach go by.
import ./echoes { Echo, Threshold }
import ./reflections { Reflection }
import ./setup { Setup }
import ./survey { Survey }

pub data Evidence {
  setup: Setup,
  threshold: Threshold,
  horizon: Int,               // The last sample at which an echo can start, and be read.
  changes: List<Reflection>,  // The reflections in the difference, in order of time.
  survey: Survey,             // Those in the reference.

  // A change has no scraps under the threshold. These are the reference's reflections without any
  // either, so that the two can be compared.
  comparable: List<Reflection>,
  splices: List<Reflection>,  // Those of them that come from a splice.
}

// A branch that has come off just cancels its splice's echo.
pub fn Evidence.splice_cancelled_by(self, change: Reflection) -> Echo? {
  @splices.first_where(splice => change.cancels(splice, @setup.pulse.width))?.echo
}

pub fn Evidence.are_close(self, a: Reflection, b: Reflection) -> Bool {
  reflections.are_close(a.echo, b.echo, @setup.pulse.width)
}
