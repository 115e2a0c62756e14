import ./helpers/failures { BadItem, ending }
import ./helpers/plain_filter { Outcome, first_results, result_at }
import ./schedule { Batch }

fn results_in(
  outcomes: [Outcome],
  start: Size,
  end: Size,
  limit: Limit,
) -> Part<LimitResults<Int, BadItem>> {
  value = LimitResults<Int, BadItem>.of(start, end, limit, i => result_at(outcomes, i))
  Part { batch: Batch { start, end, role: :alone }, value }
}

test "pieces are joined into what one loop finds, wherever they're cut" (
  outcomes: List<Outcome>,
  cuts: List<u8>,
) {
  bounds = (cuts.map(cut => Int(cut) % (outcomes.size + 1)) + [0, outcomes.size]).sorted()
  for limit in 0..=outcomes.size + 1 {
    pieces =
      List.filled_by(bounds.size - 1, k => results_in(outcomes, bounds[k], bounds[k + 1], limit))
    expect ending(() => LimitResults.joined(pieces, limit).into_list())
      == ending(() => first_results(outcomes.size, limit, i => result_at(outcomes, i)))
  }
}

test "an error is dropped if the results before it reach the limit with an earlier piece's" {
  outcomes: List<Outcome> = [:kept, :kept, :broken, :kept]
  pieces: List<Part<LimitResults<Int, BadItem>>> = [
    results_in(outcomes, 0, 1, 3),
    results_in(outcomes, 1, 4, 3),
  ]
  expect LimitResults.joined(pieces, 2).into_list() == [0, 1]
  expect LimitResults.joined(pieces, 3).into_list() fails BadItem { item: 2 }
}
