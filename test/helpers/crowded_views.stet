// Times the crowded shapes in several views. Three scripts share this work, so that each takes well
// under a minute.

import ../../bench/shapes/crowded { Kind, shape }
import ../../bench/shapes/drawing { View }
import ../../bench/timer { time_to_reduce }
import ./timing { check_growth }

pub fn check_views(kinds: [Kind], views: [View]) {
  for kind in kinds {
    for view in views {
      check_growth("{kind}, {view}", kind.small_count, count => {
        time_to_reduce(view.of(shape(kind, count)), :percent(kind.percent_kept))
      })
    }
  }
}
