// Checks that the time grows in step with the size of each crowded map, in the 8 views whose rings
// run backward.

import ../bench/shapes/crowded { Kind }
import ../bench/shapes/drawing { views }
import ./helpers/crowded_views { check_views }

fn main() {
  check_views(Kind.all.filter(kind => kind.is_map()), views.filter(view => view.is_backward))
}
