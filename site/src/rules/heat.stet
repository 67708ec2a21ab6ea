// The map's colors: how near each zoom comes to the required enlargement, at each width.
import ./audit { Enlargement, Requirement }
import ./check
import ./curve { Curve, Zoom }
import ./ranges { Range }

pub type Level = shrinks | far | near | enough | ample

// The least enlargement that has this level, as a percentage.
pub fn Level.floor(self, required: Enlargement) -> Int {
  match self {
    :shrinks => 0
    :far => 100
    :near => (100 + required) / 2
    :enough => required
    :ample => required * 3 / 2
  }
}

pub fn level_of(percent: Int, required: Enlargement) -> Level {
  claim (result is :enough | :ample) == (percent >= required)

  if percent >= Level.ample.floor(required) { return :ample }
  if percent >= Level.enough.floor(required) { return :enough }
  if percent >= Level.near.floor(required) { return :near }
  if percent >= Level.far.floor(required) { :far } else { :shrinks }
}

pub data Patch { key level: Level, widths: List<Range> }

// One zoom's row of the map.
pub fn row(shape: Curve, zoom: Zoom, requirement: Requirement) -> List<Patch> {
  checked = requirement.widths
  levels = List.filled_by(checked.count(), i => {
    level_of(check.enlargement(shape, checked.from + i, zoom), requirement.enlargement)
  })

  Level.all.map(level => {
    Patch { level, widths: checked.parts_where(width => levels[width - checked.from] == level) }
  })
}
