// The player's own marks. They have no effect on the case.
import ./evidence { Report, starts_after, stories_after, suspects }
import ./valley { Place, Sample, Tool, Valley, max_vineyards }

pub type Mark = unmarked | suspect | cleared

// A ring goes round a sample, as a note that the blight may have begun there and then.
pub data Notebook {
  marks: [Mark; max_vineyards] = [:unmarked; max_vineyards],
  rings: List<Sample> = [],
}

pub fn Notebook.cycle_mark(edit self, place: Place) {
  @marks[place] = match @marks[place] {
    :unmarked => :suspect
    :suspect => :cleared
    :cleared => :unmarked
  }
}

pub fn Notebook.toggle_ring(edit self, sample: Sample) {
  if @rings.has(sample) { @rings.retain(ring => ring != sample) } else { @rings.push(sample) }
}

pub fn Notebook.add_rings(edit self, samples: [Sample]) {
  for sample in samples { @rings.push_unique(sample) }
}

// The rings at which no outbreak that fits begins.
pub fn Notebook.struck_rings(self, valley: Valley, reports: [Report]) -> List<Sample> {
  starts = starts_after(valley, reports)
  @rings.filter(ring => not starts.has(ring))
}

// How many of the player's candidates each result of a test would leave. A good test halves them.
pub data Forecast { is_of_rings: Bool, if_positive: Size, if_clean: Size }

// The candidates are the outbreaks that fit and begin at a ring, or at a suspect if there are no
// rings. If a tool is supposed, they have it scrubbed. Returns none if there's neither.
pub fn Notebook.forecast(
  self,
  valley: Valley,
  reports: [Report],
  sample: Sample,
  supposed: Tool?,
) -> Forecast? {
  is_of_rings = not @rings.is_empty()
  if not is_of_rings and not @marks.has(:suspect) { return none }

  candidates = stories_after(valley, reports).filter(story => {
    origin = story.origin
    is_noted = if is_of_rings {
      @rings.has(origin.start())
    } else {
      @marks[origin.source] is :suspect
    }

    is_noted and (supposed is none or origin.scrubbed == supposed)
  })

  Forecast {
    is_of_rings,
    if_positive: suspects(candidates.filter(story => story.is_positive(sample))).size,
    if_clean: suspects(candidates.filter(story => not story.is_positive(sample))).size,
  }
}
