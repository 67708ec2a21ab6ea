// Everything that an auditor enters: the styles' curves, and what she requires of them.
import json { Json }
import ./browsers { Browser }
import ./css/obstacles { Obstacle }
import ./curve { Curve, FontSize, Handle, Zoom }
import ./from_css/tracing { Fit, Traced }
import ./ranges { Range }

pub table Style | label: Str  | first_selector: Str | is_heading: Bool | first_size: FontSize {
  h1            | "Heading 1" | "h1"                | true             | 40
  h2            | "Heading 2" | "h2"                | true             | 32
  h3            | "Heading 3" | "h3"                | true             | 24
  h4            | "Heading 4" | "h4"                | true             | 20
  body          | "Body"      | "body"              | false            | 16
  caption       | "Caption"   | "figcaption"        | false            | 14
}

Style is Json

// A percentage of the text's size with no zoom.
pub type Enlargement = Int where 110 <= it <= 500, "Enter a whole percentage from 110 to 500."

// At each of the widths, one of the zooms has to reach the enlargement.
pub data Requirement { enlargement: Enlargement, zooms: List<Zoom>, widths: Range }
  where every i in 1..zooms.size { zooms[i - 1] < zooms[i] }

Requirement is Json

// A style has one for as long as its curve is one that was traced from CSS, but not exactly.
pub type Mark = Fit where it != :exact

// The selectors that she has changed. No two styles share one, whether they're in the audit or not.
pub type Selectors = Map<Style, Text>
  where every one in Style.all {
    every other in Style.all {
      one == other or selector_in(it, one) != selector_in(it, other)
    }
  }

fn selector_in(changed: Map<Style, Text>, style: Style) -> Text {
  changed.get(style) else style.first_selector
}

// What the page writes its CSS in. A size in rem is only right on a site whose root is 16 px.
pub type Unit = rem | px
Unit is Json

// There's always body text, since headings are compared with it.
pub data Audit {
  curves: Map<Style, Curve>,
  requirement: Requirement,
  browser: Browser = :chrome,
  marks: Map<Style, Mark> = Map(),
  // Her limit on zoom, while the steps that are on would suggest another.
  hidden_limit: Zoom? = none,
  selectors: Selectors = Map(),
  unit: Unit = :rem,
  // The styles that a stylesheet sized in a way that couldn't be read.
  not_checked: Map<Style, Obstacle> = Map(),
} where curves.has(:body), every style, _ in not_checked { not curves.has(style) }

Audit is Json

pub fn Audit.styles(self) -> List<Style> {
  claim every style: Style { result.has(style) == @curves.has(style) }

  Style.all.filter(style => @curves.has(style))
}

pub fn Audit.styles_not_checked(self) -> List<(Style, Obstacle)> {
  claim every style, obstacle in @not_checked { result.has((style, obstacle)) }

  Style.all.filter_map(style => (style, try @not_checked.get(style)))
}

pub fn Audit.curve(self, style: Style) -> read Curve {
  require @curves.has(style)

  @curves.get(style) else never
}

pub fn Audit.selector(self, style: Style) -> Text { selector_in(@selectors, style) }

pub fn Audit.all_selectors(self) -> Map<Style, Text> {
  Map.of(Style.all, style => (style, @selector(style)))
}

pub fn Audit.with_selectors(self, take chosen: Map<Style, Text>) -> Audit {
  chosen.retain((style, selector) => selector != style.first_selector)
  Audit { ..self, selectors: chosen }
}

pub fn Audit.with_curve(self, style: Style, shape: Curve) -> Audit {
  claim result.curves.get(style) == shape and result.requirement == @requirement
  claim every other: Style {
    other == style or result.curves.get(other) == @curves.get(other)
  }

  // A curve that she has changed is her own.
  claim every each: Style {
    is_changed = each == style and @curves.get(style) != shape
    result.marks.get(each) == if is_changed { none } else { @marks.get(each) }
  }

  var changed = copy self
  if @curves.get(style) != shape { _ = changed.marks.swap_remove(style) }
  _ = changed.not_checked.swap_remove(style)
  changed.curves[style] = shape
  changed
}

pub fn Audit.with_traced(self, style: Style, traced: Traced) -> Audit {
  claim result.curves.get(style) == traced.shape
  claim (result.marks.get(style) else Fit.exact) == traced.fit
  claim every other: Style {
    other == style or result.marks.get(other) == @marks.get(other)
  }

  var changed = @with_curve(style, traced.shape)
  match Mark.of(traced.fit) {
    some(mark) => changed.marks[style] = mark
    none => _ = changed.marks.swap_remove(style)
  }

  changed
}

// The marks that a style's verdict rests on, with its own first.
pub fn Audit.marks_behind(self, style: Style) -> List<(Style, Mark)> {
  claim every source: Style {
    every mark: Mark {
      result.has((source, mark))
        == (@marks.get(source) == mark
          and (source == style or (source == :body and style != :caption)))
    }
  }

  var found = List<(Style, Mark)>()
  if @marks.get(style) is some(mark) { found.push((style, mark)) }
  if style.is_heading and @marks.get(:body) is some(mark) { found.push((:body, mark)) }
  found
}

pub fn Audit.is_approximate(self, style: Style) -> Bool {
  claim result == (@marks.has(style) or (@marks.has(:body) and style != :caption))

  not @marks_behind(style).is_empty()
}

// A style is added at a fixed size.
pub fn Audit.first_curve(self, style: Style) -> Curve {
  Curve([Handle { width: @requirement.widths.from, size: style.first_size }])
}

// Removes a style, or adds it.
pub fn Audit.with_style_toggled(self, style: Style) -> Audit {
  require style != :body
  claim every each: Style {
    result.marks.get(each) == if each == style { none } else { @marks.get(each) }
  }

  claim every each: Style {
    result.not_checked.get(each) == if each == style { none } else { @not_checked.get(each) }
  }

  var changed = self
  _ = changed.not_checked.swap_remove(style)
  _ = changed.marks.swap_remove(style)
  if changed.curves.swap_remove(style) is none { changed.curves[style] = @first_curve(style) }
  changed
}
