import ./geometry { Rect, Turn }

const fabric_line = "fabric width=137 across=32 along=45.5 repeat=half-drop"
const seat_line = "panel seat width=60 height=55 nap=left allowance=1.5 allowance.top=4"
const motif_fabric_line = "{fabric_line} motif.across=5 motif.along=0"
const whole_job = "{fabric_line}\n{seat_line}\nseam seat.top@2.5 seat.bottom@60\n"

// Returns the message for a line that follows a fabric and a seat.
fn complaint(line: Str, fabric: Str = motif_fabric_line) -> Text {
  _ = read("{fabric}\n{seat_line}\n{line}") catch e {
    expect e.line == 3
    return e.message
  }

  "accepted"
}

test "reads a fabric, a panel and a seam" {
  job = read(whole_job)
  repeat = Repeat { across: 3_200_000, along: 4_550_000, kind: :half_drop }
  expect job.fabric == Fabric { width: 13_700_000, repeat }
  allowances = Allowances { top: 400_000, right: 150_000, bottom: 150_000, left: 150_000 }
  expect job.panels
    == [Panel { name: "seat", width: 6_000_000, height: 5_500_000, nap: :left, allowances }]
  expect job.seams[0].first == Mark { panel: 0, edge: :top, distance: 250_000 }
  expect job.seams[0].second == Mark { panel: 0, edge: :bottom, distance: 6_000_000 }
  expect job.seams[0].line == 3
}

test "a fabric gives both of a motif's figures, or neither" {
  job = read("{fabric_line} motif.along=0 motif.across=200.5\n{seat_line}")
  expect job.fabric.motif_center == Point { x: 20_050_000, y: 0 }
  expect read("{seat_line}\n{fabric_line} motif.{each("across", "along")}=1") fails Mistake {
    line: 2,
    message: "give both motif.across= and motif.along=, or neither",
  }
}

test "a fabric's gap is 0 unless it's given" {
  expect read("{fabric_line} gap=0.5\n{seat_line}").fabric.gap == 50_000
  expect read("{fabric_line} {each("", "gap=0")}\n{seat_line}").fabric.gap == 0
}

test "a seam with no marks joins the middles, and lines can come in any order" {
  job = read("\u{feff}seam seat.top seat.left # note\r\n\r\n\t{seat_line}\r\n{fabric_line}")
  expect job.seams[0].first.distance == 3_000_000
  expect job.seams[0].second.distance == 2_750_000
  expect job.seams[0].text == "seat.top seat.left"
}

test "a middle is exact, though it takes one more decimal place than can be written" {
  job = read("{fabric_line}\n{seat_line.replace("=60", "=60.0001")}\nseam seat.top seat.bottom")
  expect job.seams[0].first.distance == 3_000_005
}

fn described(statements: [Statement]) -> List<Text> {
  statements.map(each => "{each.line} {each.keyword}:{each.words.join(",")}")
}

test "only spaces and comments are left out of the statements" {
  statements = statements_of("a b\u{a0}c#d e\n\n # f\r\n\tg  h \ni")
  expect described(statements) == ["1 a:b,c", "4 g:h", "5 i:"]
}

// These are all of Unicode's mandatory line breaks.
table LineEnd         | written: Str {
  line_feed           | "\n"
  carriage_return     | "\r"
  both                | "\r\n"
  vertical_tab        | "\u{b}"
  form_feed           | "\u{c}"
  next_line           | "\u{85}"
  line_separator      | "\u{2028}"
  paragraph_separator | "\u{2029}"
}

data DrawnLine { has_words: Bool, comment: Text?, end: LineEnd }

test "every line is read with its number, whatever its comment and its line break" (
  lines: List<DrawnLine>,
) {
  var text = "", expected = List<Text>(), number = 1
  for line in lines {
    if line.has_words {
      text.add("seam a{number} b")
      expected.push("{number} seam:a{number},b")
    }

    if line.comment is some(drawn) {
      var comment = copy drawn
      for end in LineEnd.all { comment = comment.replace(end.written, "") }
      text.add("#{comment}")
    }

    // An LF straight after a CR only finishes that line break.
    if not (text.ends_with("\r") and line.end is :line_feed) { number += 1 }
    text.add(line.end.written)
  }

  expect described(statements_of(text)) == expected
}

test "a mistake in a panel is explained" {
  expect complaint("panel") == "a panel needs a name"
  expect complaint(seat_line) == "two panels are named seat"
  expect complaint(each("panel width=1", "panel a@b", "panel a\u{1b}")).contains("name comes first")
  expect complaint("panel a 60") == "expected name=value, not 60"
  expect complaint("panel a width=1 width=2") == "width is given twice"
  expect complaint("panel a width=0") == "width must be more than 0"
  expect complaint("panel a width=-1").starts_with("width must be a number from 0 to 1000000")
  expect complaint("panel a width=1 height=1") == "nap= is missing"
  expect complaint("panel a width=1 height=1 nap=any") == "nap must be down, up, left or right"
  expect complaint("panel a width=1 height=1 nap=up allowance.top=1") == "allowance= is missing"
  expect complaint("panel a width=1 height=1 nap=up allowance=0 allowance.tpo=1")
    == "allowance.tpo= isn't a setting of this line"
}

test "a mistake in a seam is explained" {
  expect complaint("seam seat.top") == "a seam joins two edges, as in a.right b.left"
  expect complaint("seam seat seat.top") == "expected PANEL.EDGE, not seat"
  expect complaint("seam seat.top arm.top") == "no panel is named arm"
  expect complaint("seam seat.top seat.front").starts_with("an edge is top, right, bottom or left")
  expect complaint("seam seat.top@1 seat.left").starts_with("give a mark on both edges")
  expect complaint("seam seat.top@56 seat.left@56")
    == "seat.left@56 is off the edge, which is 55 long"
}

test "a motif is at the middle unless its line says otherwise, and that can come first" {
  job = read("""
    motif seat
    motif  seat top=55   left=0  # the bottom left corner
    motif seat top=any
    motif seat left=any top=0.0001
    {seat_line}
    {motif_fabric_line}
    """)
  expect job.motifs.map(motif => (motif.left, motif.top))
    == [(3_000_000, 2_750_000), (0, 5_500_000), (3_000_000, none), (none, 10)]
  expect job.motifs[1].line == 2 and job.motifs[1].text == "seat top=55 left=0"
}

test "a mistake in a motif line is explained" {
  expect complaint("motif") == "a motif line needs a panel's name"
  expect complaint("motif arm") == "no panel is named arm"
  expect complaint("motif seat right=1") == "right= isn't a setting of this line"
  expect complaint("motif seat top=any top=1") == "top is given twice"
  expect complaint("motif seat left=-1").starts_with("left must be a number from 0")
  expect complaint("motif seat left=60.0001") == "left=60.0001 is off the panel, which ends at 60"
  expect complaint("motif seat top=55.0001") == "top=55.0001 is off the panel, which ends at 55"
  expect complaint("motif seat left=any top=any") == "left and top can't both be any"
  expect complaint("motif seat", fabric: fabric_line)
    == "a motif line needs motif.across= and motif.along= on the fabric line"
}

// Returns the finished panel once it's turned so that the marked edge faces this way, and moved so
// that the mark is at (0, 0).
fn laid_out(size: Point, edge: Side, distance: Int, facing: Side) -> Rect {
  turn = Turn.all.first_where(turn => turn.side(edge) == facing) else panic("one does")
  mark = match edge {
    :top => Point { x: distance, y: 0 }
    :right => Point { x: size.x, y: distance }
    :bottom => Point { x: distance, y: size.y }
    :left => Point { x: 0, y: distance }
  }

  Rect.at(Point { x: 0, y: 0 }.minus(turn.point(mark, size)), turn.size(size))
}

// Returns both ends of an edge, the nearest marks to them that can be written, and its middle.
fn telling_marks(size: Point, edge: Side) -> List<Int> {
  whole = if edge is :top | :bottom { size.x } else { size.y }
  [0, 10, whole / 2, whole - 10, whole]
}

test "a seam is read exactly if its panels, laid side by side, touch along some length" {
  (a_edge, b_edge, b_nap) = (each(Side.all), each(Side.all), each(Nap.all))
  (a_size, b_size) = (Point { x: 300_000, y: 500_000 }, Point { x: 700_000, y: 200_000 })
  for a_mark in telling_marks(a_size, a_edge) {
    for b_mark in telling_marks(b_size, b_edge) {
      a = laid_out(a_size, a_edge, a_mark, :bottom)
      b = laid_out(b_size, b_edge, b_mark, :top)
      job = """
        {fabric_line}
        panel a width=3 height=5 nap=down allowance=1
        panel b width=7 height=2 nap={b_nap.name} allowance=2
        seam a.{a_edge.name}@{lengths.show(a_mark)} b.{b_edge.name}@{lengths.show(b_mark)}
        """
      if max(a.left, b.left) < min(a.right, b.right) {
        expect read(job) succeeds
      } else {
        expect read(job) fails Mistake { line: 4, .. }
      }
    }
  }
}

test "a job has one fabric and some panels, and nothing else" {
  expect complaint(fabric_line) == "a job has only one fabric"
  expect complaint("cushion a") == "expected fabric, panel, seam or motif, not cushion"
  expect read(seat_line) fails Mistake { line: none, message: "the job has no fabric" }
  expect read(fabric_line) fails Mistake { line: none, message: "the job has no panels" }
  expect read(fabric_line.replace("half-drop", "brick")) fails Mistake {
    message: "repeat must be straight or half-drop",
    ..,
  }
}

test "a damaged job is read or refused, and never panics" (position: u8, new_byte: u8?) {
  motif_job = "{motif_fabric_line}\n{seat_line}\nmotif seat left=any top=20\n"
  var input = copy each(whole_job, motif_job).bytes
  index = Int(position) % input.size
  if new_byte is some(byte) { input[index] = byte } else { input.truncate(index) }
  _ = read(input.utf8_lossy()) catch e {
    expect not e.message.is_empty()
    return
  }
}
