import ./setup { car }

// Each echo is a sample and a strength.
fn survey_of(planted: [(Size, Int)], setup: Setup = car()) -> Survey {
  Survey(planted.map(((at, strength)) => Reflection(Echo { at, strength }, 3)), setup)
}

fn left_at(at: Size, planted: [(Size, Int)]) -> F64 {
  survey_of(planted).strength_at(Echo { at, strength: 100 }, car())
}

test "a counted echo only dims those that start over a width and a sample after it" {
  splice = (40, each(200, -200))
  expect left_at(each(20, 40, 44), [splice]) == 1000.0
  expect left_at(45, [splice]) == 640.0
}

test "a counted echo's share is of what reaches it" {
  expect left_at(90, [(40, -200), (45, 160)]) == 360.0
  expect left_at(90, [(40, -200), (44, 250)]) == 360.0
}

test "an echo before the pulse dims nothing" {
  expect left_at(90, [(9, 200)]) == 1000.0
  expect left_at(90, [(10, 200)]) == 640.0
}

test "the end returns half of what reaches it" {
  expect survey_of([(40, -300), (70, each(245, -245))]).end?.echo.at == 70
  expect survey_of([(40, -300), (70, each(244, -244))]).end is none
}

test "the end and what follows it dim nothing" {
  expect left_at(120, [(40, -200), (70, 400), (100, 50)]) == 640.0
}

test "the pulse fades at the counted echo that leaves less than twice the threshold" {
  spliced = survey_of([(40, -300)])
  expect spliced.fades_at(245, car()) is none
  expect spliced.fades_at(246, car()) == 2.71
}

test "with loss, the pulse can fade before a counted echo, at it or behind it" {
  lossy = car(loss: 1)
  spliced = survey_of([(40, -150)], lossy)
  expect spliced.fades_at(400, lossy) == 0.96
  expect spliced.fades_at(200, lossy) == 2.71
  expect spliced.fades_at(50, lossy) == 6.91
}

test "echoes count in the order of their ranges, which a scrap can change" {
  widened = Reflection { ..Reflection(Echo { at: 41, strength: 300 }, 3), earliest: 37 }
  spliced = Survey([Reflection(Echo { at: 40, strength: -200 }, 3), widened], car())
  expect spliced.fades_at(300, car()) == 2.61
  expect spliced.fades_at(200, car()) == 2.71
}

fn is_at_splice(at: Size, planted: [(Size, Int)]) -> Bool {
  survey_of(planted).is_at_splice(Echo { at, strength: 100 }, car())
}

test "a splice returns a tenth of what reaches it" {
  expect is_at_splice(70, [(40, -200), (70, each(64, -64))])
  expect not is_at_splice(70, [(40, -200), (70, each(63, -63))])
}

test "an echo is at a splice within a width and a sample of it" {
  expect is_at_splice(each(36, 44), [(40, -300)])
  expect not is_at_splice(each(35, 45), [(40, -300)])
}

test "the end and what follows it aren't splices" {
  expect not is_at_splice(each(40, 70), [(40, 900), (70, 300)])
}
