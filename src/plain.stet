// The search, written in the slow and obvious way. The program never runs this. It's what the fast
// code is compared with, so it mustn't share any of that code.
import ./pulse { Shape }
import ./trace { Level }

pub fn scores(signal: [Level], shape: Shape) -> List<Int> {
  require shape.size <= signal.size

  var found = List<Int>()
  for at in 0..signal.size - shape.size + 1 {
    var sum = 0
    for k, weight in shape { sum += Int(weight) * signal[at + k] }
    found.push(sum)
  }

  found
}
