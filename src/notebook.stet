// The player's own marks. They have no effect on the case.
import ./evidence { Report, starts_after }
import ./trails { Trail }
import ./valley { Place, Sample, Valley, max_vineyards }

pub type Mark = unmarked | suspect | cleared

// A ring goes round a sample, as a note that the blight may have begun there and then.
pub data Notebook {
  marks: [Mark; max_vineyards] = [:unmarked; max_vineyards],
  rings: List<Sample> = [],
}

pub fn Notebook.cycle_mark(edit self, place: Place) {
  @marks[place] = match @marks[place] {
    :unmarked => :suspect
    :suspect => :cleared
    :cleared => :unmarked
  }
}

pub fn Notebook.toggle_ring(edit self, sample: Sample) {
  if @rings.has(sample) { @rings.retain(ring => ring != sample) } else { @rings.push(sample) }
}

pub fn Notebook.add_rings(edit self, samples: [Sample]) {
  for sample in samples { @rings.push_unique(sample) }
}

// The rings at which no outbreak that fits begins.
pub fn Notebook.struck_rings(self, valley: Valley, reports: [Report]) -> List<Sample> {
  starts = starts_after(valley, reports)
  @rings.filter(ring => not starts.has(ring))
}

// Says how a trail divides the rings, or the suspects if there are none. A good test halves them.
pub fn Notebook.tally(self, trail: Trail) -> Text {
  if not @rings.is_empty() {
    return "Rings on heavy lines: {@rings.count(ring => trail.covers(ring))} of {@rings.size}."
  }

  suspects = @marks.count(mark => mark is :suspect)
  reached = trail.spans.count(span => @marks[span.place] is :suspect)
  if suspects == 0 { "" } else { "Suspects on heavy lines: {reached} of {suspects}." }
}
