// Helpers for the tests that need a Trace.
import ./lines { Sample }
import ./source { Source }
import ./trace { Trace }

// Its pieces have about `piece_bytes` of text.
pub fn of(samples: [Sample], piece_bytes: Size = 400) -> Trace {
  require not samples.is_empty()

  var text = List<u8>()
  for sample in samples { text.extend("{sample}\n") }
  trace.parse(Source.of(text), piece_bytes) catch _ { panic("the text is valid, and in memory") }
}
