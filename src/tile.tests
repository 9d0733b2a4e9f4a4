import ./plain
import ./pulse { Shape }

// The shape's last sample is all in the rest, so a lone spike's score can be nothing but
// correction.
test "a ceiling covers a spike wherever it is" {
  shape: Shape = List.filled(each(4, 64, 65), Level(0)) + [100]
  pulse = Template(shape)
  for at in [shape.size - 1, 63, 64, 65, 66, 127, 128, 129, 130, 199] {
    var levels = List.filled(200, Level(0))
    levels[at] = -7
    strongest = full_strength * peak(plain.scores(levels, shape))
    expect Stretch(levels, pulse).ceiling(pulse) >= strongest

    var tile = Tile(Stretch(levels, pulse), pulse)
    for offset, score in plain.scores(levels, shape) {
      expect tile.ceilings[offset / block_size] >= full_strength * score.abs()
    }

    expect tile.reaches(strongest, pulse) and not tile.reaches(strongest + 1, pulse)
  }
}
