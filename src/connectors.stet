// The places where a mechanic can get at the cable. Each line of the list has a distance in metres
// from the car's plug, and may go on with a name, as in "2,35 Venstre dør".
import ./cable { Metres }

pub data Connector { distance: Metres, name: Text }

pub type Connectors = List<Connector> where it.size > 0

pub type ReadError = empty | bad_distance(line: Int)

pub ReadError is Shown {
  fn text(self) -> LogLine {
    match self {
      :empty => "there are no connectors"
      :bad_distance(line) => "line {line}: expected metres, such as 2.35 or 2,35, and then a name"
    }
  }
}

const blank = ascii_set(" \t")

// Returns the connectors in order of distance. Skips blank lines, and comments that begin with #.
// A line may end in CR alone, which would otherwise put the rest of the list in its name.
pub fn parse(text: Str) -> Connectors {
  var found = List<Connector>()
  for index, padded in text.replace("\r\n", "\n").replace("\r", "\n").lines() {
    line = padded.trim()
    if line.is_empty() or line.starts_with("#") { continue }
    gap = line.find_in_or_end(blank)
    distance = parse_distance(line[..gap]) else fail ReadError.bad_distance(index + 1)
    name = line[gap..].trim()
    found.push(Connector {
      distance,
      name: if name.is_empty() { "connector {found.size + 1}" } else { name },
    })
  }

  if found.is_empty() { fail ReadError.empty }
  found.sorted_by(connector => connector.distance)
}

// Takes a decimal point or a comma, and rounds to the nearest centimetre.
fn parse_distance(word: Str) -> Metres? {
  number = word.replace(",", ".")
  if number.ends_with(".") { return none }  // "2, 35" mustn't be read as 2 m.
  metres = try number.to_float()
  if metres < 0.0 { return none }
  Metres.from_float(metres, :half_up)
}

// Of two that are equally near, returns the one that's earlier in the list.
pub fn nearest(connectors: Connectors, distance: Metres) -> Connector {
  claim connectors.has(result)
  claim every other in connectors {
    (result.distance - distance).abs() <= (other.distance - distance).abs()
  }

  connectors.min_by(connector => (connector.distance - distance).abs())
    else panic("the list isn't empty")
}
