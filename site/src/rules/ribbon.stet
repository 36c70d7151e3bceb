// The smooth curve that a stretch of line makes when it's pulled, before it's cut into steps.
import ./couple { half_bar, stride }
import ./hold
import ./line { Line }
import ./vector { Vector, vector_of }

// Each side of the held point is cut into at least this many legs, so a long pull shows no corners.
const legs_per_side = 96

// A place on the old line. It moves by its `share` of the pull. A side that's cut short by the
// start or the tip would come to a spike, so that also swings wide by its `flare`, along the line.
data Bead { place: Vector, share: F64, flare: F64 }

// `heading` is the way that the line runs at the held bead. It shrinks to nothing at a hairpin.
pub type Ribbon { beads: List<Bead>, pub readonly held: Size, heading: Vector }

pub fn Ribbon.new(line: Line, held: Size) -> Ribbon {
  require 0 < held < line.steps()

  stretch = hold.stretch_around(line, held)
  before = side(line.points[stretch.from..=held].map(vector_of), 1.0)
  after = side(line.points[held..=stretch.to].reversed().map(vector_of), -1.0)
  middle = Bead { place: vector_of(line.points[held]), share: 1.0, flare: 0.0 }
  across = vector_of(line.points[held + 1]) - vector_of(line.points[held - 1])
  Ribbon {
    beads: before + [middle] + after.reversed(),
    held: before.size,
    heading: across / F64(2 * stride),
  }
}

// The beads from one end of the stretch up to the held point, which is the last of these places.
fn side(places: [Vector], direction: F64) -> List<Bead> {
  steps = places.size - 1
  cuts = legs_per_side.ceil_div(steps)
  shortness = 1.0 - F64(steps) / F64(half_bar)
  List.filled_by(steps * cuts, i => {
    way = F64(i) / F64(steps * cuts)
    Bead {
      place: places[i / cuts].mix(places[i / cuts + 1], F64(i % cuts) / F64(cuts)),
      share: way * way * (3.0 - 2.0 * way),
      flare: way * way * (way - 1.0) * shortness * direction,
    }
  })
}

pub fn Ribbon.pulled(self, pull: Vector) -> List<Vector> {
  swing = @heading * @heading.cross(pull).abs()
  @beads.map(bead => bead.place + pull * bead.share + swing * bead.flare)
}
