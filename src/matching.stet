// Works out where in the pattern each panel has to be cut, or which lines make that impossible.
//
// A seam fixes one panel's place in the pattern once the other's is known. So panels that are
// linked by seams form a group, which can only slide over the pattern as a whole. A motif line on
// any of them pins the group down, in one direction or in both.
import graph { Network, UnionFind }
import ./conflicts { Conflict, NoLayout }
import ./geometry { Point, opposite }
import ./jobs { Job, Mark, Pin, Seam }
import ./pattern { Repeat, in_common }

// `groups` lists each group's panels, and `group_of` each panel's group. A panel's phase is the
// place in the pattern of its cut's top left corner, measured from that of the first panel in its
// group. `pins` has where each group's motif lines want that first panel, with at most one pin for
// each kind of target.
pub data Matches {
  groups: List<List<Size>>,
  group_of: List<Size>,
  phases: List<Point>,
  pins: List<List<Pin>>,
}

// Some of a job's seams, as a graph whose nodes are the panels.
pub type Links { seams: List<Size>, network: Network, costs: List<u32> }

pub fn Links.new(job: Job, seams: [Size]) -> Links {
  edges: List<(Int, Int)> =
    seams.map(at => (Int(job.seams[at].first.panel), Int(job.seams[at].second.panel)))
  network = Network.undirected(job.panels.size, edges) else panic("seams join the job's own panels")
  Links { seams, network, costs: List.filled(seams.size, u32(1)) }
}

// Returns the fewest seams that lead from one panel to another in its group.
pub fn Links.chain(self, from: Size, to: Size) -> List<Size> {
  path = @network.shortest_path(from, to, @costs) else panic("the panels are in one group")
  path.edges.map(edge => @seams[edge])
}

// Some seams that lead from one panel to another, in order.
pub data Route { from: Size, seams: List<Size>, to: Size }

// Returns the shortest route from a panel that `is_wanted` to any of `ends`. There has to be one.
pub fn Links.nearest(self, ends: [Size], is_wanted: fn(Size) -> Bool) -> Route {
  if ends.first_where(is_wanted) is some(end) { return Route { from: end, seams: [], to: end } }

  // This has the seam that each panel was reached by, and the panel on its other side.
  var steps = Map<Size, (Size, Size)?>(), reached = copy ends, visited = 0
  for end in ends { steps[end] = none }
  while reached.get(visited) is some(panel) {
    visited += 1
    for index, neighbor in @network.successors(panel) {
      if steps.has(neighbor) { continue }
      steps[neighbor] = (@seams[@network.out_edges(panel)[index]], panel)
      if is_wanted(neighbor) { return retrace(steps, neighbor) }
      reached.push(neighbor)
    }
  }

  panic("a panel that's wanted is in the group")
}

fn retrace(steps: Map<Size, (Size, Size)?>, from: Size) -> Route {
  var route = Route { from, seams: [], to: from }
  while steps[route.to] is some((seam, panel)) {
    route.seams.push(seam)
    route.to = panel
  }

  route
}

fn facing(job: Job, mark: Mark) -> geometry.Side { job.panels[mark.panel].nap.turn.side(mark.edge) }

// The pattern can only carry on over a seam whose edges face each other on the fabric.
pub fn faces_one_way(job: Job, seam: Seam) -> Bool {
  facing(job, seam.first) == opposite(facing(job, seam.second))
}

// How far the second panel's cut is from the first one's, if their marks are laid on each other.
pub fn shift_across(job: Job, seam: Seam) -> Point {
  require seam.first.panel < job.panels.size, seam.second.panel < job.panels.size
  claim never panics

  first = job.panels[seam.first.panel].mark_in_cut(seam.first)
  first.minus(job.panels[seam.second.panel].mark_in_cut(seam.second))
}

// Follows seams that form no loop, and so can't disagree.
fn spread_phases(job: Job, forest: Links) -> Matches {
  var phases = List.filled(job.panels.size, Point { x: 0, y: 0 })
  var is_reached = List.filled(job.panels.size, false), groups = List<List<Size>>()
  var group_of = List.filled(job.panels.size, Size(0))
  for root in 0..job.panels.size {
    if is_reached[root] { continue }
    is_reached[root] = true
    var members: List<Size> = [root], visited = 0
    while members.get(visited) is some(panel) {
      visited += 1
      for edge in forest.network.out_edges(panel) {
        seam = job.seams[forest.seams[edge]]
        shift = shift_across(job, seam)
        (other, corner) = if seam.first.panel == panel {
          (seam.second.panel, phases[panel].plus(shift))
        } else {
          (seam.first.panel, phases[panel].minus(shift))
        }

        if is_reached[other] { continue }
        is_reached[other] = true
        phases[other] = job.fabric.repeat.phase(corner)
        members.push(other)
      }
    }

    for member in members { group_of[member] = groups.size }
    groups.push(members)
  }

  Matches { groups, group_of, phases, pins: List.filled(groups.size, []) }
}

// Returns how far two pins on one panel miss each other, or none if it can suit both.
fn miss_between(repeat: Repeat, a: Pin, b: Pin) -> Point? {
  target = try in_common(a.target, b.target)
  step = a.corner.minus(b.corner)
  if repeat.hits(target, step) { none } else { repeat.miss_of(target, step) }
}

// Pins each group, and returns a conflict for each motif line that can't be placed along with those
// before it. Pins that agree in pairs all agree, so a conflict never needs a third motif line.
fn pin_groups(job: Job, edit matches: Matches, links: Links) -> List<Conflict> {
  pins = job.motifs.map(motif => {
    pin = job.pin(motif)
    Pin { ..pin, corner: pin.corner.minus(matches.phases[motif.panel]) }
  })

  var conflicts = List<Conflict>(), earlier = List.filled(job.panels.size, List<Size>())
  for at, motif in job.motifs {
    pin = pins[at]
    edit kept = matches.pins[matches.group_of[motif.panel]]
    if kept.any(other => miss_between(job.fabric.repeat, other, pin) is not none) {
      route = links.nearest([motif.panel], panel => {
        first_missed(job.fabric.repeat, pins, earlier[panel], pin) is not none
      })

      (other, miss) = first_missed(job.fabric.repeat, pins, earlier[route.from], pin)
        else panic("the route starts at such a line")
      conflicts.push(:clash(other, route.seams, at, miss))
    } else if not kept.any(other => other.target == pin.target) {
      kept.push(pin)
    }

    earlier[motif.panel].push(at)
  }

  conflicts
}

// Returns the first of these motif lines that disagrees with `pin`, and how far it misses.
fn first_missed(repeat: Repeat, pins: [Pin], motifs: [Size], pin: Pin) -> (Size, Point)? {
  for at in motifs {
    if miss_between(repeat, pins[at], pin) is some(miss) { return (at, miss) }
  }

  none
}

// Fails with a conflict for each seam that can't be matched along with the seams before it, and
// likewise for motif lines. So the rest would agree if the last line of every conflict were left
// out.
pub fn match_pattern(job: Job) -> Matches {
  var joined = UnionFind.new(), forest = List<Size>()
  for at, seam in job.seams {
    if faces_one_way(job, seam) and joined.union(seam.first.panel, seam.second.panel) {
      forest.push(at)
    }
  }

  var matches = spread_phases(job, Links(job, forest))
  var conflicts = List<Conflict>(), agreed = List<Size>(), broken = List<(Size, Point)>()
  for at, seam in job.seams {
    wanted = matches.phases[seam.first.panel].plus(shift_across(job, seam))
    step = wanted.minus(matches.phases[seam.second.panel])
    if not faces_one_way(job, seam) {
      conflicts.push(:turned(at))
    } else if job.fabric.repeat.lines_up(step) {
      agreed.push(at)
    } else {
      broken.push((at, step))
    }
  }

  // Any chain of agreed seams gives the same step, so the shortest is the one to show.
  links = Links(job, agreed)
  for (at, step) in broken {
    seams = links.chain(job.seams[at].second.panel, job.seams[at].first.panel) + [at]
    conflicts.push(:open_loop(seams, job.fabric.repeat.miss(step)))
  }

  conflicts.append(pin_groups(job, edit matches, links))
  if not conflicts.is_empty() { fail NoLayout { conflicts } }
  matches
}
