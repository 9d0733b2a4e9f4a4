// Why pieces still describe their samples once they're put end to end.
part of scan

// `all` is `front`, and then `back` with its samples counted from `shift`.
spec fn is_joined(all: [Piece], front: [Piece], back: [Piece], shift: Int) -> Bool {
  all.size == front.size + back.size
    and (every i, piece in front { all[i] == piece })
    and every i, piece in back {
      all[front.size + i].first == shift + piece.first
        and all[front.size + i].summary == piece.summary
    }
}

proof fn one_piece(piece: Piece, samples: [Int], centre: Int) {
  require piece.first == 0, samples.size > 0, piece.summary.describes(samples, centre)
  claim describe([piece], samples, centre)

  prove samples[0..samples.size] == samples
}

proof fn joined(
  front: [Piece],
  early: [Int],
  back: [Piece],
  late: [Int],
  all: [Piece],
  centre: Int,
) {
  require describe(front, early, centre), describe(back, late, centre)
  require is_joined(all, front, back, early.size)
  claim describe(all, early + late, centre)

  unfold describe(front, early, centre)
  unfold describe(back, late, centre)
  samples = early + late
  prove every index, piece in all {
    end = end_of(all, index, samples.size)
    piece.first < end <= samples.size and piece.summary.describes(samples[piece.first..end], centre)
  } by {
    stop = end_of(all, index, samples.size)
    if index < front.size {
      prove piece == front[index], stop == end_of(front, index, early.size)
      prove samples[piece.first..stop] == early[piece.first..stop]
    } else {
      i = index - front.size
      prove piece.first == early.size + back[i].first,
        stop == early.size + end_of(back, i, late.size)
      prove samples[piece.first..stop] == late[back[i].first..end_of(back, i, late.size)]
    }
  }
}
