"""Random jobs for the scripts, worked out from the spec with none of the program's code.

Each job is made from a hidden layout, so it's known to have one. A point is an (x, y) of Fractions.
"""
import random
from collections import namedtuple
from fractions import Fraction

DIRECTIONS = {"up": (0, -1), "right": (1, 0), "down": (0, 1), "left": (-1, 0)}
EDGES = {"top": (0, -1), "right": (1, 0), "bottom": (0, 1), "left": (-1, 0)}
LAST_PLACE = Fraction(1, 10_000)


def turned(top_faces, step):
    """A step on a panel, as a step on the fabric."""
    up_x, up_y = DIRECTIONS[top_faces]
    return (-up_y * step[0] - up_x * step[1], up_x * step[0] - up_y * step[1])


def can_write(number):
    return number % LAST_PLACE == 0


def written(number):
    assert can_write(number), number
    return str(float(number))


class Panel:
    def __init__(self, name, rng):
        self.name = name
        self.width, self.height = (Fraction(rng.randint(80, 900), 16) for _ in range(2))
        self.nap = rng.choice(list(DIRECTIONS))
        self.top_faces = next(way for way in DIRECTIONS if turned(way, DIRECTIONS[self.nap]) == (0, 1))

        # Any number of edges have their own allowance, and the rest take the general one.
        own_edges = rng.sample(list(EDGES), rng.randint(0, 4))
        self.own = {edge: Fraction(rng.randint(0, 40), 16) for edge in own_edges}
        has_general = len(own_edges) < 4 or rng.random() < 0.2
        self.general = Fraction(rng.randint(0, 40), 16) if has_general else None
        self.allowance = {edge: self.own.get(edge, self.general) for edge in EDGES}

        # Its cut's place in the pattern in the hidden layout, and the panels that it's linked to.
        self.hidden = (Fraction(0), Fraction(0))
        self.group = [self]

    @property
    def whole(self):
        return (
            self.width + self.allowance["left"] + self.allowance["right"],
            self.height + self.allowance["top"] + self.allowance["bottom"],
        )

    @property
    def size(self):
        return tuple(map(abs, turned(self.top_faces, self.whole)))

    def on_fabric(self, corner, x, y):
        """Where a point of the finished panel is if the cut has this corner, found by turning it about
        the middle of the cut."""
        x += self.allowance["left"] - self.whole[0] / 2
        y += self.allowance["top"] - self.whole[1] / 2
        x, y = turned(self.top_faces, (x, y))
        return (corner[0] + self.size[0] / 2 + x, corner[1] + self.size[1] / 2 + y)

    def line(self):
        numbers = {"width": self.width, "height": self.height}
        numbers.update({f"allowance.{edge}": allowance for edge, allowance in self.own.items()})
        if self.general is not None:
            numbers["allowance"] = self.general
        settings = " ".join(f"{name}={written(number)}" for name, number in numbers.items())
        return f"panel {self.name} nap={self.nap} {settings}"

    def edge_facing(self, way):
        return next(edge for edge in EDGES if turned(self.top_faces, EDGES[edge]) == way)

    def edge_length(self, edge):
        return self.width if edge in ("top", "bottom") else self.height

    def mark(self, way, is_middle, rng):
        """A mark on the edge that faces this way on the fabric."""
        edge = self.edge_facing(way)
        distance = Fraction(rng.randint(0, int(self.edge_length(edge) * 16)), 16)
        return Mark(self, edge, None if is_middle else distance)


class Mark(namedtuple("Mark", "panel edge distance")):
    """With no distance, it's the middle of the edge."""

    def word(self):
        at = "" if self.distance is None else f"@{written(self.distance)}"
        return f"{self.panel.name}.{self.edge}{at}"

    def on_fabric(self, corner):
        panel = self.panel
        distance = panel.edge_length(self.edge) / 2 if self.distance is None else self.distance
        x, y = {
            "top": (distance, 0),
            "bottom": (distance, panel.height),
            "left": (0, distance),
            "right": (panel.width, distance),
        }[self.edge]
        return panel.on_fabric(corner, x, y)

    def edge_ends(self):
        """The steps on the fabric from the mark to the ends of its edge, in order."""
        x, y = self.on_fabric((0, 0))
        ends = (self._replace(distance=end) for end in (0, self.panel.edge_length(self.edge)))
        return sorted((end_x - x, end_y - y) for end_x, end_y in (end.on_fabric((0, 0)) for end in ends))


class Seam:
    def __init__(self, marks, closes_loop):
        self.marks, self.closes_loop = marks, closes_loop

    def line(self):
        return "seam " + " ".join(mark.word() for mark in self.marks)

    def shares_length(self):
        """Whether the edges overlap once their marks are together. They're parallel on the fabric."""
        (a_start, a_end), (b_start, b_end) = (mark.edge_ends() for mark in self.marks)
        return max(a_start, b_start) < min(a_end, b_end)


class Motif:
    """A motif line. A distance of None is any."""

    def __init__(self, panel, left, top):
        self.panel, self.left, self.top = panel, left, top

    def line(self):
        words = ["motif", self.panel.name]
        for name, distance, whole in (("left", self.left, self.panel.width), ("top", self.top, self.panel.height)):
            if distance != whole / 2:
                words.append(f"{name}={'any' if distance is None else written(distance)}")
        return " ".join(words)

    def is_placed(self, job, corner):
        x, y = self.panel.on_fabric(corner, self.left or 0, self.top or 0)
        if None not in (self.left, self.top):
            return job.same_pattern((x, y), job.center)

        # A line that passes through any centers has one in these two columns, or these two rows.
        is_along_roll = turned(self.panel.top_faces, (0, 1) if self.top is None else (1, 0))[0] == 0
        if is_along_roll:
            crossings = [(x, job.center[1] + row * job.along / 2) for row in (0, 1)]
        else:
            crossings = [(job.center[0] + column * job.across, y) for column in (0, 1)]
        return any(job.same_pattern(point, job.center) for point in crossings)


class Job:
    def __init__(self, seed, count):
        rng = random.Random(seed)
        self.across, self.along = (Fraction(rng.randint(1, 1000), 16) for _ in range(2))
        self.kind = rng.choice(["straight", "half-drop"])
        self.panels = [Panel(f"p{i}", rng) for i in range(count)]
        self.seams = []
        self.center, self.motifs = None, []
        self.gap = 0
        for at, panel in list(enumerate(self.panels))[1:]:
            if rng.random() < 0.8:
                other = self.panels[rng.randrange(max(0, at - 5), at)]
                way = rng.choice(list(DIRECTIONS.values()))
                first = other.mark(way, False, rng)
                last = rng.choice(other.group).mark((-way[0], -way[1]), False, rng)
                if rng.random() < 0.4 and all(map(can_write, self.step_between(first, last, way))):
                    self.close_loop(first, panel, last, way, rng)
                else:
                    self.attach(other, panel, way, rng)

        # Once in a while both marks fall on corners, with the edges end to end, which is a mistake.
        self.seams = [seam for seam in self.seams if seam.shares_length()]

        # The fabric is often only just wide enough for the hidden layout.
        self.width = max(panel.hidden[0] + panel.size[0] for panel in self.panels)
        self.width += -self.width % LAST_PLACE + rng.choice([0, 60])

        self.statements = [self, *self.panels, *self.seams]
        if rng.random() < 0.5:
            rng.shuffle(self.statements)

    def in_first_repeat(self, x, y):
        drop = x // self.across * self.along / 2 if self.kind == "half-drop" else 0
        return (x % self.across, (y - drop) % self.along)

    def step_between(self, first, last, way):
        """A step from one mark to a place that looks like the other, and is some distance this way."""
        a, b = (mark.on_fabric(mark.panel.hidden) for mark in (first, last))
        x, y = self.in_first_repeat(b[0] - a[0], b[1] - a[1])
        return (x + 2 * self.across * way[0], y + self.along * way[1])

    def sew_on(self, placed, new, rng):
        """Adds a new panel's first seam, which settles its place in the pattern."""
        a, b = placed.on_fabric(placed.panel.hidden), new.on_fabric((0, 0))
        new.panel.hidden = self.in_first_repeat(a[0] - b[0], a[1] - b[1])
        new.panel.group = placed.panel.group
        new.panel.group.append(new.panel)
        self.seams.append(Seam(rng.sample([placed, new], 2), closes_loop=False))

    def attach(self, other, panel, way, rng):
        is_middle = rng.random() < 0.5
        back = (-way[0], -way[1])
        self.sew_on(other.mark(way, is_middle, rng), panel.mark(back, is_middle, rng), rng)

    def close_loop(self, first, panel, last, way, rng):
        """Resizes a new panel to fit exactly between two marks of one group, and sews it to both."""
        step = self.step_between(first, last, way)
        right, down = (
            step[0] * axis[0] + step[1] * axis[1]
            for axis in (turned(panel.top_faces, (1, 0)), turned(panel.top_faces, (0, 1)))
        )
        near, far = panel.edge_facing((-way[0], -way[1])), panel.edge_facing(way)
        if far in ("left", "right"):
            panel.width, panel.height, slant = abs(right), panel.height + abs(down), down
        else:
            panel.width, panel.height, slant = panel.width + abs(right), abs(down), right

        start = max(-slant, 0) + rng.randint(0, 4)
        self.sew_on(first, Mark(panel, near, start), rng)
        self.seams.append(Seam(rng.sample([Mark(panel, far, start + slant), last], 2), closes_loop=True))

    def with_gap(self, gap):
        self.gap = Fraction(gap)
        return self

    def with_center(self, seed):
        """Says where one motif is, which may be well beyond the first repeat."""
        rng = random.Random(seed)
        self.center = tuple(Fraction(rng.randint(0, 3000), 16) for _ in range(2))
        return self

    def with_motifs(self, seed):
        """Centers a motif on the first panel of the hidden layout, and asks for some of the others that
        then fall on panels. The lines go anywhere in the job."""
        rng = random.Random(seed)
        first = self.panels[0]
        self.center = first.on_fabric(first.hidden, first.width / 2, first.height / 2)
        if not all(map(can_write, self.center)):
            self.center = first.on_fabric(first.hidden, 0, 0)

        for panel in self.panels:
            for _ in range(rng.choice([1, 2] if panel is first else [0, 0, 1, 2])):
                left, top = self.nearby_center(panel, rng)
                left, top = rng.choice([(left, top), (left, top), (left, None), (None, top)])
                distances = [(left, panel.width), (top, panel.height)]
                if all(at is None or at == whole / 2 or (0 <= at <= whole and can_write(at)) for at, whole in distances):
                    self.motifs.append(Motif(panel, left, top))
                    self.statements.insert(rng.randint(0, len(self.statements)), self.motifs[-1])
        return self

    def nearby_center(self, panel, rng):
        """The distances from a panel's edges to a motif near its middle, in the hidden layout."""
        middle = panel.on_fabric(panel.hidden, panel.width / 2, panel.height / 2)
        way = rng.choice([1, -1])
        x, y = self.in_first_repeat(*(way * (center - at) for center, at in zip(self.center, middle)))
        right, down = (way * (x * axis[0] + y * axis[1]) for axis in (turned(panel.top_faces, step) for step in ((1, 0), (0, 1))))
        return (panel.width / 2 + right, panel.height / 2 + down)

    def line(self):
        pattern = f"across={written(self.across)} along={written(self.along)} repeat={self.kind}"
        if self.center:
            pattern += f" motif.across={written(self.center[0])} motif.along={written(self.center[1])}"
        if self.gap:
            pattern += f" gap={written(self.gap)}"
        return f"fabric width={written(self.width)} {pattern}"

    def text(self):
        return "\n".join(statement.line() for statement in self.statements)

    def same_pattern(self, a, b):
        columns = (a[0] - b[0]) / self.across
        rows = (a[1] - b[1]) / self.along - (columns / 2 if self.kind == "half-drop" else 0)
        return columns.denominator == 1 and rows.denominator == 1


class Order(Job):
    """Copies of the job with this seed, each with its own names and its lines kept together."""

    def __init__(self, seed, count, copies, has_motifs=False):
        super().__init__(seed, count)
        self.panels, self.seams, self.statements = [], [], [self]
        for copy in range(copies):
            job = Job(seed, count).with_motifs(seed) if has_motifs else Job(seed, count)
            for panel in job.panels:
                panel.name += f"-{copy}"
            self.panels += job.panels
            self.seams += job.seams
            self.center = job.center
            self.motifs += job.motifs
            self.statements += [statement for statement in job.statements if statement is not job]
