// The uncut part of the roll, kept as all of its largest empty rectangles, which may overlap.
import ./geometry { Point, Rect }

// The roll has no end. This is further along than any job can reach.
const far_end = 1 << 62

pub type FreeSpace {
  pub readonly rects: List<Rect>,
  // These two are only kept between calls to save allocating them.
  remnants: List<Rect> = [],
  neighbors: List<Rect> = [],
}

pub fn FreeSpace.new(width: Int) -> FreeSpace {
  FreeSpace { rects: [Rect { left: 0, top: 0, right: width, bottom: far_end }] }
}

pub fn can_hold(rect: Rect, size: Point) -> Bool {
  rect.width() >= size.x and rect.height() >= size.y
}

fn touches(a: Rect, b: Rect) -> Bool {
  a.left <= b.right and b.left <= a.right and a.top <= b.bottom and b.top <= a.bottom
}

// Takes `used` out of the free space, and forgets any scrap that can't hold `smallest`.
pub fn FreeSpace.cut_out(edit self, used: Rect, smallest: Point) {
  @remnants.clear()
  @neighbors.clear()
  var at = 0
  while @rects.get(at) is some(rect) {
    if rect.overlaps(used) {
      sides = [
        Rect { ..rect, bottom: used.top },
        Rect { ..rect, right: used.left },
        Rect { ..rect, left: used.right },
        Rect { ..rect, top: used.bottom },
      ]
      for side in sides {
        if can_hold(side, smallest) { @remnants.push(side) }
      }

      _ = @rects.swap_remove(at)
    } else if not can_hold(rect, smallest) {
      _ = @rects.swap_remove(at)
    } else {
      if touches(rect, used) { @neighbors.push(rect) }
      at += 1
    }
  }

  // Every remnant touches the cut, so only another rectangle that does can contain it.
  for index, remnant in @remnants {
    if @neighbors.any(other => other.contains(remnant)) { continue }
    if @remnants[index + 1..].any(other => other.contains(remnant)) { continue }
    @neighbors.push(remnant)
    @rects.push(remnant)
  }
}

test "a cut leaves the largest rectangles around it, apart from scraps" {
  var space = FreeSpace(10)
  space.cut_out(Rect { left: 1, top: 3, right: 6, bottom: 5 }, Point { x: 2, y: 2 })
  space.cut_out(Rect { left: 6, top: 0, right: 10, bottom: 3 }, Point { x: 2, y: 2 })
  expect space.rects.sorted_by(rect => (rect.top, rect.left)) == [
    Rect { left: 0, top: 0, right: 6, bottom: 3 },
    Rect { left: 6, top: 3, right: 10, bottom: far_end },
    Rect { left: 0, top: 5, right: 10, bottom: far_end },
  ]
}
