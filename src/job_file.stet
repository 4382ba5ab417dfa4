// Reads a job from text. README.md describes the format.
import unicode
import ./geometry { Point, Side }
import ./jobs { Allowances, Fabric, Job, Mark, Motif, Nap, Panel, Seam }
import ./layouts { is_on_both_edges, shares_length }
import ./lengths { Extent, Length }
import ./pattern { Repeat }

// `line` is none if the mistake is in the file as a whole.
pub data Mistake { line: Size?, message: Text }

// What's wrong with a line, before its number is added.
data BadLine { message: Text }

// The name=value words of a line. Each is removed as it's read, so any that are left are unknown.
type Settings { unread: Map<Text, Text> }

// Returns the value that these words give to a name.
spec fn setting(words: [Str], name: Str) -> Str? {
  claim if result is some(value) {
    any word in words { value.size <= word.size }
  }

  word = words.last() else return none
  if word.cut('=').0 == name { word.cut('=').1 } else { setting(words[..words.size - 1], name) }
}

spec fn gives_length(words: [Str], name: Str, length: Int) -> Bool {
  setting(words, name) is some(written) and lengths.read(written) is some(given) and given == length
}

fn Settings.new(words: [Str]) -> Settings {
  claim if succeeds {
    every name: Text { result.unread.get(name) == setting(words, name) }
  }

  var unread = Map<Text, Text>()
  for word in words {
    (name, some(value)) = word.cut('=')
      else fail BadLine { message: "expected name=value, not {word}" }
    if unread.has(name) { fail BadLine { message: "{name} is given twice" } }
    unread[name] = value
  }

  Settings { unread }
}

fn Settings.required(edit self, name: Str) -> Text {
  @unread.swap_remove(name) else fail BadLine { message: "{name}= is missing" }
}

fn Settings.extent(edit self, name: Str) -> Extent {
  length = read_length(name, @required(name))
  Extent.of(length) else fail BadLine { message: "{name} must be more than 0" }
}

fn Settings.optional_length(edit self, name: Str) -> Length? {
  read_length(name, try @unread.swap_remove(name))
}

fn Settings.finish(self) {
  for name, _ in @unread {
    fail BadLine { message: "{name}= isn't a setting of this line" }
  }
}

fn read_length(what: Str, text: Str) -> Length {
  lengths.read(text) else {
    rule = "a number from 0 to {lengths.max_units} with at most 4 decimal places"
    fail BadLine { message: "{what} must be {rule}, not \"{text}\"" }
  }
}

spec fn is_fabric_for(words: [Str], fabric: Fabric) -> Bool {
  opaque
  kind = if fabric.repeat.kind is :half_drop { "half-drop" } else { "straight" }
  gives_length(words, "width", fabric.width)
    and gives_length(words, "across", fabric.repeat.across)
    and gives_length(words, "along", fabric.repeat.along)
    and setting(words, "repeat") == kind
    and match fabric.motif_center {
      some(center) => gives_length(words, "motif.across", center.x)
        and gives_length(words, "motif.along", center.y)
      none => setting(words, "motif.across") is none and setting(words, "motif.along") is none
    }
    and if setting(words, "gap") is none {
      fabric.gap == 0
    } else {
      gives_length(words, "gap", fabric.gap)
    }
}

fn read_fabric(words: [Str]) -> Fabric {
  claim if succeeds { is_fabric_for(words, result) }

  var settings = Settings(words)
  width = settings.extent("width")
  across = settings.extent("across")
  along = settings.extent("along")
  kind: pattern.Kind = match settings.required("repeat") {
    "straight" => :straight
    "half-drop" => :half_drop
    else => fail BadLine { message: "repeat must be straight or half-drop" }
  }

  motif_across = settings.optional_length("motif.across")
  motif_along = settings.optional_length("motif.along")
  gap = settings.optional_length("gap") else 0
  settings.finish()
  motif_center: Point? = match (motif_across, motif_along) {
    (some(x), some(y)) => Point { x, y }
    (none, none) => none
    else => fail BadLine { message: "give both motif.across= and motif.along=, or neither" }
  }

  Fabric { width, repeat: Repeat { across, along, kind }, motif_center, gap }
}

fn read_allowance(edit settings: Settings, edge: Side, general: Length?) -> Length {
  // An edge's own allowance comes before the general one, and with neither there's no guess.
  claim match (old settings).unread.get("allowance.{edge.name}") {
    some(written) => if succeeds {
      lengths.read(written) == result
    } else {
      lengths.read(written) is none
    }
    none => if succeeds { general == result } else { general is none }
  }

  own = settings.optional_length("allowance.{edge.name}")
  own else general else fail BadLine { message: "allowance= is missing" }
}

// An edge's own allowance comes before the general one.
spec fn gives_allowance(words: [Str], own_name: Str, length: Int) -> Bool {
  gives_length(words, if setting(words, own_name) is none { "allowance" } else { own_name }, length)
}

spec fn is_panel_for(words: [Str], panel: Panel) -> Bool {
  opaque
  name = words.first() else return false
  rest = words[1..]
  panel.name == name
    and gives_length(rest, "width", panel.width)
    and gives_length(rest, "height", panel.height)
    and setting(rest, "nap") == panel.nap.name
    and gives_allowance(rest, "allowance.top", panel.allowances.top)
    and gives_allowance(rest, "allowance.right", panel.allowances.right)
    and gives_allowance(rest, "allowance.bottom", panel.allowances.bottom)
    and gives_allowance(rest, "allowance.left", panel.allowances.left)
}

spec fn has_exact_middles(panel: Panel) -> Bool { panel.width % 2 == 0 and panel.height % 2 == 0 }

fn read_panel(words: [Str]) -> Panel {
  claim if succeeds { is_panel_for(words, result) and has_exact_middles(result) }

  name = words.first() else fail BadLine { message: "a panel needs a name" }
  if name.has('=') or name.has('@') or name.char_list().any(c => c.is_unsafe_to_print()) {
    fail BadLine { message: "a panel's name comes first, and has no =, @ or control character" }
  }

  var settings = Settings(words[1..])
  width = settings.extent("width")
  height = settings.extent("height")
  nap = Nap.from_name(settings.required("nap"))
    else fail BadLine { message: "nap must be down, up, left or right" }
  general = settings.optional_length("allowance")
  top = read_allowance(edit settings, :top, general)
  right = read_allowance(edit settings, :right, general)
  bottom = read_allowance(edit settings, :bottom, general)
  left = read_allowance(edit settings, :left, general)
  settings.finish()
  Panel { name, width, height, nap, allowances: Allowances { top, right, bottom, left } }
}

// The panels that have been read, which seams and motif lines find by name.
type Panels { all: List<Panel> = [], positions: Map<Text, Size> = Map() }
  claim every name, at in @positions { at < @all.size and @all[at].name == name }
  claim every panel in @all { has_exact_middles(panel) }

fn Panels.add(edit self, take panel: Panel) {
  proved require has_exact_middles(panel)

  if @positions.has(panel.name) {
    fail BadLine { message: "two panels are named {panel.name}" }
  }

  @positions[panel.name] = @all.size
  @all.push(panel)
}

fn Panels.position_of(self, name: Str) -> Size {
  @positions.get(name) else fail BadLine { message: "no panel is named {name}" }
}

// A mark is on the edge that its word names, at the distance written or else exactly halfway.
spec fn is_mark_for(word: Str, panels: [Panel], mark: Mark) -> Bool {
  (place, distance) = word.cut('@')
  (name, edge_name) = place.cut_last('.')
  panel = panels.get(mark.panel) else return false
  whole = if mark.edge is :top | :bottom { panel.width } else { panel.height }
  panel.name == name and edge_name == mark.edge.name and match distance {
    some(written) => lengths.read(written) == mark.distance and mark.distance <= whole
    none => 2 * mark.distance == whole
  }
}

// Reads PANEL.EDGE@DISTANCE. With no distance, the mark is at the middle of the edge.
fn read_mark(word: Str, panels: Panels) -> Mark {
  claim if succeeds { is_mark_for(word, panels.all, result) }

  (place, written_distance) = word.cut('@')
  (name, some(edge_name)) = place.cut_last('.')
    else fail BadLine { message: "expected PANEL.EDGE, not {word}" }
  panel = panels.position_of(name)
  edge = Side.from_name(edge_name)
    else fail BadLine { message: "an edge is top, right, bottom or left, not \"{edge_name}\"" }
  edge_length = panels.all[panel].edge_length(edge)
  written = written_distance else return Mark { panel, edge, distance: edge_length / 2 }
  distance = read_length("a mark", written)
  if distance > edge_length {
    fail BadLine { message: "{word} is off the edge, which is {lengths.show(edge_length)} long" }
  }

  Mark { panel, edge, distance }
}

spec fn is_seam_for(words: [Str], panels: [Panel], seam: Seam) -> Bool {
  opaque
  words.size == 2
    and is_mark_for(words[0], panels, seam.first)
    and is_mark_for(words[1], panels, seam.second)
}

// Returns how much of a mark's edge comes before it and after it, going clockwise round the panel.
fn either_side(panel: Panel, mark: Mark) -> (Int, Int) {
  rest = panel.edge_length(mark.edge) - mark.distance
  if mark.edge is :top | :right { (mark.distance, rest) } else { (rest, mark.distance) }
}

// A seam runs clockwise round one panel and the other way round the other, so what comes before one
// mark lies against what comes after the other.
fn sewn_length(panels: [Panel], seam: Seam) -> Int {
  claim (result > 0) == shares_length(panels, seam)

  (first_before, first_after) = either_side(panels[seam.first.panel], seam.first)
  (second_before, second_after) = either_side(panels[seam.second.panel], seam.second)
  before = min(first_before, second_after)
  after = min(first_after, second_before)

  // The shared stretch starts this far before the marks.
  prove if before + after > 0 {
    is_on_both_edges(panels, seam, -before) and is_on_both_edges(panels, seam, 1 - before)
  }

  before + after
}

fn read_seam(line: Size, words: [Str], panels: Panels) -> Seam {
  claim if succeeds {
    is_seam_for(words, panels.all, result) and result.line == line
  }

  claim if succeeds { shares_length(panels.all, result) }

  [first, second] = words
    else fail BadLine { message: "a seam joins two edges, as in a.right b.left" }
  if first.has('@') != second.has('@') {
    fail BadLine { message: "give a mark on both edges, or on neither to join their middles" }
  }

  seam = Seam {
    first: read_mark(first, panels),
    second: read_mark(second, panels),
    line,
    text: "{first} {second}",
  }

  if sewn_length(panels.all, seam) == 0 {
    fail BadLine { message: "the edges of {seam.text} share no length, and only meet at a corner" }
  }

  seam
}

// A motif is at the distance written, which is on the panel, or at any, or else exactly halfway.
spec fn is_distance_for(written: Str?, whole: Int, distance: Length?) -> Bool {
  match distance {
    none => written == "any"
    some(found) => found <= whole and match written {
      some(number) => lengths.read(number) == found
      none => 2 * found == whole
    }
  }
}

// Reads a motif's distance from one edge of a panel that's `whole` across. Returns none for any.
fn read_distance(edit settings: Settings, name: Str, whole: Extent) -> Length? {
  written = settings.unread.swap_remove(name) else return whole / 2
  if written == "any" { return none }
  distance = read_length(name, written)
  if distance > whole {
    fail BadLine {
      message: "{name}={written} is off the panel, which ends at {lengths.show(whole)}",
    }
  }

  distance
}

spec fn is_motif_for(words: [Str], panels: [Panel], motif: Motif) -> Bool {
  opaque
  name = words.first() else return false
  panel = panels.get(motif.panel) else return false
  panel.name == name
    and is_distance_for(setting(words[1..], "left"), panel.width, motif.left)
    and is_distance_for(setting(words[1..], "top"), panel.height, motif.top)
}

fn read_motif(line: Size, words: [Str], fabric: Fabric?, panels: Panels) -> Motif {
  claim if succeeds {
    is_motif_for(words, panels.all, result) and result.line == line
  }

  if fabric?.motif_center is none {
    fail BadLine { message: "a motif line needs motif.across= and motif.along= on the fabric line" }
  }

  name = words.first() else fail BadLine { message: "a motif line needs a panel's name" }
  panel = panels.position_of(name)
  var settings = Settings(words[1..])
  left = read_distance(edit settings, "left", panels.all[panel].width)
  top = read_distance(edit settings, "top", panels.all[panel].height)
  settings.finish()
  if left is none and top is none { fail BadLine { message: "left and top can't both be any" } }
  Motif { panel, left, top, line, text: words.join(" ") }
}

// Pasted text can bring line breaks other than LF and CR LF. Each has to end a comment, which would
// otherwise swallow what looks like the next line.
fn lines_of(text: Str) -> List<Str> {
  text.lines().flat_map(line => unicode.split_where(line, c => {
    c is '\r' | '\u{b}' | '\u{c}' | '\u{85}' | '\u{2028}' | '\u{2029}'
  }))
}

// A line that has any words: its number, its first word and the others.
data Statement { line: Size, keyword: Str, words: List<Str> }

fn statements_of(text: Str) -> List<Statement> {
  var statements = List<Statement>()
  for index, line in lines_of(text.trim_prefix("\u{feff}")) {
    words = unicode.words(line.cut('#').0)
    keyword = words.first() else continue
    statements.push(Statement { line: index + 1, keyword, words: words[1..] })
  }

  statements
}

// Adds the line's number to whatever is wrong with it.
inline fn on_line<T>(line: Size, handle: fn() -> T fails BadLine) -> T {
  handle() catch e { fail Mistake { line, message: e.message } }
}

// Reads the statements that have this keyword, in order.
inline fn read_each<T: Owned>(
  statements: [Statement],
  keyword: Str,
  read_one: fn(Statement) -> T fails BadLine,
) -> List<T> {
  statements
    .filter(each => each.keyword == keyword)
    .map(each => on_line(each.line, () => read_one(each)))
}

spec fn is_in_job(statement: Statement, job: Job) -> Bool {
  match statement.keyword {
    "fabric" => is_fabric_for(statement.words, job.fabric)
    "panel" => has_panel(job.panels, statement)
    "seam" => has_seam(job.seams, job.panels, statement)
    "motif" => has_motif(job.motifs, job.panels, statement)
    else => false
  }
}

spec fn has_panel(panels: [Panel], statement: Statement) -> Bool {
  any panel in panels { is_panel_for(statement.words, panel) }
}

spec fn has_seam(seams: [Seam], panels: [Panel], statement: Statement) -> Bool {
  any seam in seams {
    seam.line == statement.line and is_seam_for(statement.words, panels, seam)
  }
}

spec fn has_motif(motifs: [Motif], panels: [Panel], statement: Statement) -> Bool {
  any motif in motifs {
    motif.line == statement.line and is_motif_for(statement.words, panels, motif)
  }
}

spec fn has_fabric_and_panels(statements: [Statement], fabric: Fabric?, panels: [Panel]) -> Bool {
  panels.size == statements.count(each => each.keyword == "panel")
    and every statement in statements {
      match statement.keyword {
        "fabric" => fabric is some(known) and is_fabric_for(statement.words, known)
        "panel" => has_panel(panels, statement)
        else => statement.keyword == "seam" or statement.keyword == "motif"
      }
    }
}

// Leaves the seams and motif lines for later, and refuses a line of any other kind.
fn read_fabric_and_panels(statements: [Statement]) -> (Fabric?, Panels) {
  claim if succeeds { has_fabric_and_panels(statements, result.0, result.1.all) }

  var fabric: Fabric? = none, panels = Panels {}
  for statement in statements {
    on_line(statement.line, () => match statement.keyword {
      "fabric" => {
        if fabric is not none { fail BadLine { message: "a job has only one fabric" } }
        fabric = read_fabric(statement.words)
      }
      "panel" => panels.add(read_panel(statement.words))
      "seam" | "motif" => {}
      else => fail BadLine {
        message: "expected fabric, panel, seam or motif, not {statement.keyword}",
      }
    })
  }

  (fabric, panels)
}

pub fn read(text: Str) -> Job {
  // No line is left out of the job, and nothing is added to it.
  claim if succeeds {
    every statement in statements_of(text) { is_in_job(statement, result) }
  }

  claim if succeeds {
    result.panels.size == statements_of(text).count(each => each.keyword == "panel")
      and result.seams.size == statements_of(text).count(each => each.keyword == "seam")
      and result.motifs.size == statements_of(text).count(each => each.keyword == "motif")
  }

  claim if succeeds {
    every seam in result.seams { shares_length(result.panels, seam) }
  }

  statements = statements_of(text)
  (fabric, panels) = read_fabric_and_panels(statements)

  // These are read last, so that one can come before its panels or the fabric.
  seams = read_each(statements, "seam", each => read_seam(each.line, each.words, panels))
  motifs = read_each(statements, "motif", each => read_motif(each.line, each.words, fabric, panels))
  if panels.all.is_empty() {
    fail Mistake { line: none, message: "the job has no panels" }
  }

  Job {
    fabric: fabric else fail Mistake { line: none, message: "the job has no fabric" },
    panels: panels.all,
    seams,
    motifs,
  }
}
