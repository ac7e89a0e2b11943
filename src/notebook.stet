// The player's own marks and rings. They have no effect on the case.
import ./evidence { Report, could_be_start, starts_after }
import ./valley { Place, Sample, Valley, max_vineyards }

pub type Mark = unmarked | suspect | cleared

// A ring goes round a sample, as a note that the blight may have begun there and then.
pub data Notebook {
  marks: [Mark; max_vineyards] = [:unmarked; max_vineyards],
  rings: List<Sample> = [],
}

pub fn Notebook.cycle_mark(edit self, place: Place) {
  @marks[place] = match @marks[place] {
    :unmarked => :suspect
    :suspect => :cleared
    :cleared => :unmarked
  }
}

pub fn Notebook.toggle_ring(edit self, sample: Sample) {
  if @rings.has(sample) { @rings.retain(ring => ring != sample) } else { @rings.push(sample) }
}

pub fn Notebook.add_rings(edit self, samples: [Sample]) {
  claim every sample: Sample {
    @rings.has(sample) == ((old @rings).has(sample) or samples.has(sample))
  }

  claim @marks == old @marks

  for sample in samples { @rings.push_unique(sample) }
}

// The rings at which no outbreak that fits begins.
pub fn Notebook.struck_rings(self, valley: Valley, reports: [Report]) -> List<Sample> {
  claim every sample: Sample {
    result.has(sample) == (@rings.has(sample) and not could_be_start(valley, reports, sample))
  }

  starts = starts_after(valley, reports)
  @rings.filter(ring => not starts.has(ring))
}
