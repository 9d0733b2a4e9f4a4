test "a list is sorted, and takes commas, points, tabs and missing names" {
  expect parse("\u{feff}# Golf VII\r\n4.5\tBak  høyre \r\n\r\n 2,355 Dør\r\n0\r\n") == [
    Connector { distance: 0, name: "connector 3" },
    Connector { distance: 2.36, name: "Dør" },
    Connector { distance: 4.5, name: "Bak  høyre" },
  ]
}

expect parse("1 a\r2 b\r").map(connector => connector.name) == ["a", "b"]

test "a distance is rounded, however many places it has" {
  expect parse(each("4.1000000000000005", "4,0999999999999996", "4.095"))[0].distance == 4.1
}

expect parse("1 a\n-2 b\n") fails ReadError.bad_distance(2)
expect parse("door 2.5\n") fails ReadError.bad_distance(1)
expect parse("2,door\n") fails ReadError.bad_distance(1)
expect parse("2, 35 door\n") fails ReadError.bad_distance(1)
expect parse("1,2,3\n") fails ReadError.bad_distance(1)
expect parse("99999999999999999999 far\n") fails ReadError.bad_distance(1)
expect parse("# none\n") fails ReadError.empty

test "the nearest connector may be on either side, and a tie goes to the tester's side" {
  connectors = parse("3 b\n1 a\n")
  expect nearest(connectors, 0).name == "a"
  expect nearest(connectors, 2).name == "a"
  expect nearest(connectors, 2.01).name == "b"
  expect nearest(connectors, 50).name == "b"
}

table LineEnd | text: Str {
  lf          | "\n"
  cr_lf       | "\r\n"
  cr          | "\r"
}

test "every connector is read, however its line ends" (listed: List<(u16, LineEnd)>) {
  var text = "0 first"
  var expected: List<Connector> = [Connector { distance: 0, name: "first" }]
  for index, (centimetres, end) in listed {
    connector = Connector { distance: Metres.units(centimetres), name: "dør {index}" }
    text.add("{end.text}# next{end.text}{connector.distance} {connector.name}")
    expected.push(connector)
  }

  expect parse(text) == expected.sorted_by(connector => connector.distance)
  expect parse(text + "\nbad") fails ReadError.bad_distance(2 * listed.size + 2)
}
