// Does for the crowded maps what views.stet does for the polygons.

import ../bench/shapes/crowded { Kind }
import ./views { check_views, is_map }

fn main() { check_views(Kind.all.filter(is_map)) }
