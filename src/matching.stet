// Works out where in the pattern each panel has to be cut, or which seams make that impossible.
//
// A seam fixes one panel's place in the pattern once the other's is known. So panels that are
// linked by seams form a group, which can only slide over the pattern as a whole.
import graph { Network, UnionFind }
import ./conflicts { Conflict, NoLayout }
import ./geometry { Point, opposite }
import ./jobs { Job, Mark, Seam }

// `groups` lists each group's panels. A panel's phase is the place in the pattern of its cut's top
// left corner, measured from that of the first panel in its group.
pub data Matches { groups: List<List<Size>>, phases: List<Point> }

// Some of a job's seams, as a graph whose nodes are the panels.
pub type Links { seams: List<Size>, network: Network, costs: List<u32> }

pub fn Links.new(job: Job, seams: [Size]) -> Links {
  edges: List<(Int, Int)> =
    seams.map(at => (Int(job.seams[at].first.panel), Int(job.seams[at].second.panel)))
  network = Network.undirected(job.panels.size, edges) else panic("seams join the job's own panels")
  Links { seams, network, costs: List.filled(seams.size, u32(1)) }
}

// Returns the fewest seams that lead from one panel to another in its group.
pub fn Links.chain(self, from: Size, to: Size) -> List<Size> {
  path = @network.shortest_path(from, to, @costs) else panic("the panels are in one group")
  path.edges.map(edge => @seams[edge])
}

fn facing(job: Job, mark: Mark) -> geometry.Side { job.panels[mark.panel].nap.turn.side(mark.edge) }

// The pattern can only carry on over a seam whose edges face each other on the fabric.
pub fn faces_one_way(job: Job, seam: Seam) -> Bool {
  facing(job, seam.first) == opposite(facing(job, seam.second))
}

// How far the second panel's cut is from the first one's, if their marks are laid on each other.
pub fn shift_across(job: Job, seam: Seam) -> Point {
  require seam.first.panel < job.panels.size, seam.second.panel < job.panels.size
  claim never panics

  first = job.panels[seam.first.panel].mark_in_cut(seam.first)
  first.minus(job.panels[seam.second.panel].mark_in_cut(seam.second))
}

// Follows seams that form no loop, and so can't disagree.
fn spread_phases(job: Job, forest: Links) -> Matches {
  var phases = List.filled(job.panels.size, Point { x: 0, y: 0 })
  var is_reached = List.filled(job.panels.size, false), groups = List<List<Size>>()
  for root in 0..job.panels.size {
    if is_reached[root] { continue }
    is_reached[root] = true
    var members: List<Size> = [root], visited = 0
    while members.get(visited) is some(panel) {
      visited += 1
      for edge in forest.network.out_edges(panel) {
        seam = job.seams[forest.seams[edge]]
        shift = shift_across(job, seam)
        (other, corner) = if seam.first.panel == panel {
          (seam.second.panel, phases[panel].plus(shift))
        } else {
          (seam.first.panel, phases[panel].minus(shift))
        }

        if is_reached[other] { continue }
        is_reached[other] = true
        phases[other] = job.fabric.repeat.phase(corner)
        members.push(other)
      }
    }

    groups.push(members)
  }

  Matches { groups, phases }
}

// Fails with a conflict for each seam that can't be matched along with the seams before it, so the
// rest would agree if the last seam of every conflict were left out.
pub fn match_seams(job: Job) -> Matches {
  var joined = UnionFind.new(), forest = List<Size>()
  for at, seam in job.seams {
    if faces_one_way(job, seam) and joined.union(seam.first.panel, seam.second.panel) {
      forest.push(at)
    }
  }

  matches = spread_phases(job, Links(job, forest))
  var conflicts = List<Conflict>(), agreed = List<Size>(), broken = List<(Size, Point)>()
  for at, seam in job.seams {
    wanted = matches.phases[seam.first.panel].plus(shift_across(job, seam))
    gap = wanted.minus(matches.phases[seam.second.panel])
    if not faces_one_way(job, seam) {
      conflicts.push(:turned(at))
    } else if job.fabric.repeat.lines_up(gap) {
      agreed.push(at)
    } else {
      broken.push((at, gap))
    }
  }

  // Any chain of agreed seams gives the same gap, so the shortest is the one to show.
  links = Links(job, agreed)
  for (at, gap) in broken {
    seams = links.chain(job.seams[at].second.panel, job.seams[at].first.panel) + [at]
    conflicts.push(:open_loop(seams, job.fabric.repeat.miss(gap)))
  }

  if not conflicts.is_empty() { fail NoLayout { conflicts } }
  matches
}
