// Why going through the counted echoes in the order of their ranges allows for all that are before
// a place.
part of survey

proof fn between_echoes(
  survey: Survey,
  in_order: [CountedEcho],
  count: Int,
  threshold: Threshold,
  setup: Setup,
) {
  require identical(in_order, survey.nearest_first())
  require 0 <= count <= in_order.size
  claim every place: Metres {
    if (count == 0 or in_order[count - 1].may_precede(place, setup))
        and (count == in_order.size or not in_order[count].may_precede(place, setup))
        and is_enough(left_behind(in_order[..count]), place, threshold, setup) {
      survey.shows_break(place, threshold, setup)
    }
  } by {
    filter_takes_front(in_order, count, one => one.may_precede(place, setup))
  }
}

proof fn filter_takes_front(all: [CountedEcho], count: Int, keeps: fn(CountedEcho) -> Bool) {
  require 0 <= count <= all.size, every i, one in all { keeps(one) == (i < count) }
  claim identical(all.filter(keeps), all[..count])

  if all.size > 0 {
    filter_takes_front(all[..all.size - 1], min(count, all.size - 1), keeps)
  }
}
