// Checks that the time grows in step with the size of each crowded polygon, in all 16 views.

import ../bench/shapes/crowded { Kind }
import ../bench/shapes/drawing { views }
import ./helpers/crowded_views { check_views }

fn main() {
  check_views(Kind.all.filter(kind => not kind.is_map()), views)
}
