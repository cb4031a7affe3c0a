// Lists a place's spreads and rank orders, with the corrections for mean alerts applied to them.

import ./corrections { Correction }
import ./grid { Grid }
import ./narrow/quads
import ./reading { Contents }
import ./reranking
import ./unreadable { Unreadable }

// One place at one hour. `spread` has its values in rising order, and `order[rank]` is the forecast
// whose value is `spread[rank]`.
pub data Ranking { spread: List<F32>, order: List<u8> }

pub spec fn has_each_once(ranking: Ranking, forecasts: Int) -> Bool {
  ranking.spread.size == forecasts
    and ranking.order.size == forecasts <= 255
    and every forecast in 0..forecasts { ranking.order.count_of(u8(forecast)) == 1 }
}

// Returns a ranking for each hour.
pub fn at_place(contents: Contents, place: Size) -> List<Ranking> fails Unreadable {
  require place < contents.header.shape.places

  claim never panics except [quads.escape_width]
  claim if succeeds {
    every ranking in result { has_each_once(ranking, contents.header.shape.forecasts) }
  }

  var rankings = List<Ranking>()
  contents.each_ranking(place, (spread, order) => {
    invariant every ranking in rankings { has_each_once(ranking, contents.header.shape.forecasts) }

    rankings.push(Ranking { spread, order })
  })

  contents.each_correction(place, none, (forecast, hour, correction) => {
    invariant every ranking in rankings { has_each_once(ranking, contents.header.shape.forecasts) }

    edit ranking = rankings.get(hour) else fail Unreadable.malformed
    ranking.correct(u8(forecast), correction, contents.header.grid)
  })

  rankings
}

// Corrects a forecast's value, and moves it to the rank that keeps the spread rising.
fn Ranking.correct(edit self, forecast: u8, correction: Correction, grid: Grid) {
  proved require has_each_once(self, @order.size), forecast < @order.size

  claim never panics
  claim is_permutation(@order, old @order) and @spread.size == @order.size

  prove @order.count_of(forecast) == 1
  rank = @order.find(forecast) else never
  reranking.change_value(edit @spread, edit @order, rank, correction.apply(@spread[rank], grid))
}
