import ./point { Point }

data Sample { x: i8, y: i8, width: u8, height: u8 }

fn Sample.bounds(self) -> Bounds {
  Bounds.of([Point(@x, @y), Point(Int(@x) + @width % 32, Int(@y) + @height % 32)])
}

test "the tree finds what a scan would, as boxes move and vanish" (
  samples: List<Sample>,
  changes: List<(u8, Sample?)>,
  region: Sample,
) {
  var boxes = samples.map(sample => sample.bounds())
  var tree = BoundsTree(boxes)
  for (pick, sample) in changes {
    if boxes.is_empty() { break }
    item = Int(pick) % boxes.size
    boxes[item] = sample?.bounds() else nowhere
    tree.set(item, boxes[item])
  }

  for sought in boxes + [region.bounds()] {
    items = List<Size>.filled_by(boxes.size, item => item)
    expect tree.near([sought]).sorted() == items.filter(item => boxes[item].overlaps(sought))
    expect tree.near([sought, region.bounds()]).sorted()
      == items.filter(item => boxes[item].overlaps(sought) or boxes[item].overlaps(region.bounds()))
  }
}

test "a search from any item comes to that one first, and to all that a scan would" (
  samples: List<Sample>,
) {
  boxes = samples.map(sample => sample.bounds())
  tree = BoundsTree(boxes)
  for start, sought in boxes {
    var search = tree.search_from(start), found = List<Size>()
    while tree.next_near(edit search, [sought], _ => true) is some(item) { found.push(item) }
    items = List<Size>.filled_by(boxes.size, item => item)
    expect found[0] == start
      and found.sorted() == items.filter(item => boxes[item].overlaps(sought))
  }
}
