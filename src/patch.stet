// The paper that a mark covers, for keeping marks apart.
import ./canvas { Point, at }

// All that's within `radius` of a line. It does for a line, a row of letters or a circle.
pub data Patch { from: Point, to: Point, radius: F64 }

pub fn Patch.round(center: Point, radius: F64) -> Patch {
  Patch { from: center, to: center, radius }
}

// The bare paper between two patches. It's negative if they overlap.
pub fn Patch.gap(self, other: Patch) -> F64 {
  between = if @parts(other) and other.parts(self) {
    0.0
  } else {
    min(@nearer_end(other), other.nearer_end(self))
  }

  between - @radius - other.radius
}

// Whether the other's ends are on opposite sides of this line.
fn Patch.parts(self, other: Patch) -> Bool { @side_of(other.from) * @side_of(other.to) < 0.0 }

fn Patch.side_of(self, point: Point) -> F64 {
  (@to.x - @from.x) * (point.y - @from.y) - (@to.y - @from.y) * (point.x - @from.x)
}

fn Patch.nearer_end(self, other: Patch) -> F64 {
  min(@distance_to(other.from), @distance_to(other.to))
}

fn Patch.distance_to(self, point: Point) -> F64 {
  run = at(@to.x - @from.x, @to.y - @from.y)
  along = run.x * (point.x - @from.x) + run.y * (point.y - @from.y)
  if along <= 0.0 { return point.distance(@from) }
  share = min(along / (run.x * run.x + run.y * run.y), 1.0)
  point.distance(@from.moved(share * run.x, share * run.y))
}

test "a gap is measured between the nearest edges" {
  line = Patch { from: at(0.0, 0.0), to: at(10.0, 0.0), radius: 1.0 }
  expect line.gap(Patch.round(at(4.0, 5.0), 2.0)) == 2.0
  expect line.gap(Patch.round(at(13.0, 4.0), 0.0)) == 4.0
  expect Patch.round(at(-3.0, 4.0), 0.0).gap(line) == 4.0
  expect line.gap(Patch { from: at(5.0, 3.0), to: at(5.0, 9.0), radius: 0.5 }) == 1.5
  expect line.gap(Patch { from: at(5.0, -9.0), to: at(5.0, 9.0), radius: 0.5 }) == -1.5
}
