// Everything that an auditor enters: the styles' curves, and what she requires of them.
import json { Json }
import ./browsers { Browser }
import ./curve { Curve, FontSize, Handle, Zoom }
import ./ranges { Range }

pub table Style | label: Str  | selector: Str | is_heading: Bool | first_size: FontSize {
  h1            | "Heading 1" | "h1"          | true             | 40
  h2            | "Heading 2" | "h2"          | true             | 32
  h3            | "Heading 3" | "h3"          | true             | 24
  h4            | "Heading 4" | "h4"          | true             | 20
  body          | "Body"      | "body"        | false            | 16
  caption       | "Caption"   | "figcaption"  | false            | 14
}

Style is Json

// A percentage of the text's size with no zoom.
pub type Enlargement = Int where 110 <= it <= 500, "Enter a whole percentage from 110 to 500."

// At each of the widths, one of the zooms has to reach the enlargement.
pub data Requirement { enlargement: Enlargement, zooms: List<Zoom>, widths: Range }
  where every i in 1..zooms.size { zooms[i - 1] < zooms[i] }

Requirement is Json

// There's always body text, since headings are compared with it.
pub data Audit { curves: Map<Style, Curve>, requirement: Requirement, browser: Browser = :chrome }
  where curves.has(:body)

Audit is Json

pub fn Audit.styles(self) -> List<Style> {
  claim every style: Style { result.has(style) == @curves.has(style) }

  Style.all.filter(style => @curves.has(style))
}

pub fn Audit.curve(self, style: Style) -> read Curve {
  require @curves.has(style)

  @curves.get(style) else never
}

pub fn Audit.with_curve(self, style: Style, shape: Curve) -> Audit {
  claim result.curves.get(style) == shape and result.requirement == @requirement
  claim every other: Style {
    other == style or result.curves.get(other) == @curves.get(other)
  }

  var changed = copy self
  changed.curves[style] = shape
  changed
}

// The browser's zooms, and any others that are allowed, so that none counts without being shown.
pub fn Audit.zoom_choices(self) -> List<Zoom> {
  offered = @browser.zooms()
  (offered + @requirement.zooms.filter(zoom => not offered.has(zoom))).sorted()
}

// A style is added at a fixed size.
pub fn Audit.first_curve(self, style: Style) -> Curve {
  Curve([Handle { width: @requirement.widths.from, size: style.first_size }])
}

// Removes a style, or adds it.
pub fn Audit.with_style_toggled(self, style: Style) -> Audit {
  require style != :body

  var changed = self
  if changed.curves.swap_remove(style) is none { changed.curves[style] = @first_curve(style) }
  changed
}
