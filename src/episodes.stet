// Finds the unbroken runs of hours at which a forecast has an alert.

// An unbroken run of hours above a threshold.
pub data Episode { first_hour: Size, hours: Size }

// Whether these are all the unbroken runs among the first hours, in order.
pub spec fn are_runs(episodes: [Episode], is_above: [Bool], hours: Int) -> Bool {
  hours <= is_above.size
    and (every nth, episode in episodes {
      end = episode.first_hour + episode.hours
      episode.hours > 0
        and end <= hours
        and every later in episodes[nth + 1..] { end < later.first_hour }
    })
    and every hour in 0..hours {
      is_above[hour] == any episode in episodes { 0 <= hour - episode.first_hour < episode.hours }
    }
}

pub inline fn find_runs<T>(series: [T], is_above: fn(T) -> Bool) -> List<Episode> {
  spec above = series.map(is_above)

  claim are_runs(result, above, series.size)

  var episodes = List<Episode>(), run: Size = 0
  for hour, item in series {
    invariant run <= hour and are_runs(episodes, above, hour - run)
    invariant every done in hour - run..hour { above[done] }
    invariant every episode in episodes { episode.first_hour + episode.hours < hour - run }

    if is_above(item) {
      run += 1
    } else if run > 0 {
      episodes.push(Episode { first_hour: hour - run, hours: run })
      run = 0
    }
  }

  if run > 0 {
    episodes.push(Episode { first_hour: series.size - run, hours: run })
  }

  episodes
}
