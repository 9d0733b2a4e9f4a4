import ./cable { Loss }

// Each sample is just about 10 cm, and the pulse is sent at sample 10.
pub fn car(loss: Loss = 0) -> Setup {
  Setup {
    cable: Cable { rate: 1000, velocity: 0.667, loss },
    pulse: Pulse { start: 10, shape: [50, 100, 50], width: 3 },
    connectors: connectors.parse("2 door\n6 seat") catch _ { panic("the list is valid") },
  }
}
