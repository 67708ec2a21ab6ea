// The map's colors: how near each zoom comes to the required enlargement, at each width.
import ./audit { Enlargement, Requirement }
import ./check
import ./curve { Curve, Zoom }
import ./ranges { Range, Width, covers }

pub type Level = shrinks | far | near | enough | ample

// The least enlargement that has this level, as a percentage.
pub fn Level.floor(self, required: Enlargement) -> Int {
  match self {
    :shrinks => 0
    :far => 100
    :near => (100 + required) / 2
    :enough => required
    :ample => required * 3 / 2
  }
}

pub fn level_of(percent: Int, required: Enlargement) -> Level {
  claim (result is :enough | :ample) == (percent >= required)
  claim (result is :shrinks) == (percent < 100)

  // The legend gives each level from its floor to just under the next one's.
  claim if percent >= 0 { result.floor(required) <= percent }
  claim every higher: Level {
    if Int(higher) > Int(result) { percent < higher.floor(required) }
  }

  if percent >= Level.ample.floor(required) { return :ample }
  if percent >= Level.enough.floor(required) { return :enough }
  if percent >= Level.near.floor(required) { return :near }
  if percent >= Level.far.floor(required) { :far } else { :shrinks }
}

pub data Patch { key level: Level, widths: List<Range> }

// One zoom's row of the map.
pub fn row(shape: Curve, zoom: Zoom, requirement: Requirement) -> List<Patch> {
  claim never panics
  claim result.map(patch => patch.level) == Level.all
  claim every patch in result {
    every width: Width {
      level = level_of(check.enlargement(shape, width, zoom), requirement.enlargement)
      covers(patch.widths, width) == (requirement.widths.has(width) and patch.level == level)
    }
  }

  // A width has a passing color just when this zoom is enough there.
  claim every patch in result {
    every width: Width {
      if covers(patch.widths, width) {
        (patch.level is :enough | :ample)
          == check.reaches(shape, width, zoom, requirement.enlargement)
      }
    }
  }

  checked = requirement.widths
  levels = List.filled_by(checked.count(), i => {
    level_of(check.enlargement(shape, checked.from + i, zoom), requirement.enlargement)
  })

  Level.all.map(level => {
    Patch { level, widths: checked.parts_where(width => levels[width - checked.from] == level) }
  })
}
