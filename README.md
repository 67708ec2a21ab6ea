# Fluid Text Zoom Check

Zooming in narrows a page, so text that scales with the window shrinks just as it's magnified. This
page finds the window widths where a reader can't enlarge it enough, and suggests sizes that work.

It's written in Stet, whose pages are experimental, and has been tried only in Chromium. It has no
server, and keeps your audit in the browser.

## Using it

1. Set the requirement at the top: the enlargement, the widths to check and the allowed zooms.
2. Read a site's stylesheet, or choose a style and drag its handles. You can also type them, or
   paste one font-size. A handle can have a jump, for a layout breakpoint.
3. Read the failing ranges. Press the chart or the map to see what a reader gets at that width.
4. Apply a correction. Then copy the CSS, download a report, or send a link.

With a handle in focus, the arrow keys move it (Shift takes ten steps), J or a double click toggles
its jump, and Delete removes it. Escape cancels a drag, and Ctrl+Z undoes a change.

    stet run --watch     # serves it at http://127.0.0.1:8080, with Node 22.15 or later
    stet test            # runs the tests, some of them in Chromium
    stet test --scripts  # also tries the built page in Chromium, with Python 3.10 or later
    stet prove           # proves the claims
    stet release         # writes the site to site/dist

## Its rules

In a window of width W, zoom Z lays the page out at W / Z, and magnifies the curve's size there by
Z. The enlargement is that over the size at W. Straight lines join the handles, the curve is level
beyond them, and a jump applies from its own width on. Scrollbars, pinch zoom, and a browser's own
rounding and minimum font size are left out. With forced colors, the map's legend has no swatches,
and the chart's failing bands lose their hatching.

Only the zoom steps that are on count. If none is as high as the required enlargement, no suggestion
is owed, and there are none, even where a falling curve could pass.

Headings are compared with body text with no zoom, in the chosen range. One below body size fails,
and one of equal size passes. Captions aren't compared with anything. A width that has both problems
is listed under each.

An enlargement is a whole number from 110 to 500, a width is one from 1 to 3840, and a size is 4 to
240 px with two decimals at most. A field that refuses an entry gives its limits. A curve has up to
16 handles, and a link can list up to 16 zooms besides its browser's own.

A verdict is the curve's. A paste that had to be rounded, or cut off at 4 or 240 px, marks its
style, since the site's verdict may differ. That style's verdict is then called approximate wherever
it's given, and while Body is marked, so is every heading's. The mark goes with an exact paste, or
any other change to that curve, which for a drag is when you let go. So adding a handle takes it off
a verdict that may still be wrong, though no size changes. Figures for a single window, as on the
map and in the reader's view, don't get the word.

Your limit on zoom is the highest step that was on just after you last switched one, or opened an
example. If that was the browser's top step or higher, there's no limit. Choosing a browser switches
on just its steps up to the limit, or none if you had switched them all off. The limit stays as it
is.

Marks and the limit are saved, travel in links, and follow Undo and Redo. An earlier version's audit
or link opens with no marks, and with the limit that its zooms show.

A suggestion cautions you if it would leave a heading smaller than any lesser heading, and gives the
checked widths where that's new. They're compared with no zoom, and equal sizes are in order. It
also cautions you at the checked widths where, with no zoom, it leaves any style both under 12 px
and smaller than it was. Correct all and the report say the same of their corrections taken
together. A caution fails no style, and changes no suggestion.

All tabs share one audit, and a change in one clears Undo in the others. The page asks before an
example, a link or a stylesheet replaces your own work, and before it removes a style whose curve
you made.

After a crash, your latest work comes back a moment after the page opens. A link may show first, and
is then opened again over that work, with the usual question. If you reload within that moment, your
work is safe, but you have to follow the link again.

### Writing CSS

The CSS has exactly the sizes that were checked. A curve of just two handles, with different sizes
and no jump, is one rule with one `clamp()`. A jump between equal sizes counts as none. Any other
curve has a media query wherever its line changes.

The `clamp()` has the smaller size, then a length and so many vw, then the larger size. Trailing
zeros are left out, and so is that length if it's zero. Nothing is rounded. A number has four
decimals or fewer where that's exact, and otherwise five or six, as a size in rem can. One that
needs more is written as a division, in its lowest terms.

    clamp(1.5rem, 0.5rem + 4vw, 5rem)                  24 px at 400, to 80 px at 1800
    clamp(1rem, 0.984375rem + 0.078125vw, 1.0625rem)   16 px at 320, to 17 px at 1600
    clamp(1rem, 0.5rem + 20vw / 9, 2.5rem)             16 px at 360, to 40 px at 1440

### Reading a stylesheet

A sheet can have up to 500,000 characters. Each style has a selector, which no other style shares
and which isn't the root's. A rule counts if its list has that very selector, spacing and a tag's
case aside. Every element is taken to sit directly in `body`.

These are read as a browser would, within the limits below:

- The cascade: `!important`, then `:root` over `html`, then the later declaration.
- Media queries, nested too, with `screen`, `all`, `only`, `min-width`, `max-width`, comparisons of
  `width`, `and` and commas. Their em and rem are 16 px. Rules for print or other media are skipped.
- Sizes in px, rem, em, %, vw and vi, with `calc()`, `clamp()`, `min()`, `max()`, brackets and
  `+ - * /`. The field for one value takes the same, without em or %. It refuses a rem while the
  page writes its CSS in px to suit the site's root, and otherwise takes 1rem as 16 px.
- The root's size, which is otherwise 16 px. Body inherits where it has no size.
- `var()` and its fallback, from the root's custom properties. A rule that lists `html` or `:root`
  among other selectors sets the root's, and ranks as if the others weren't there. It counts as
  outside the root if the list also has `body`, or the selector of the style that's being read.

Within those limits too, a style is **not checked** if anything else could decide its size at some
width: another unit or a keyword, a `font` shorthand, another media feature or at-rule, CSS nesting,
or a variable that's missing with no fallback, circular or also set outside the root. So is a
heading or caption that's sized at only some widths, whole or not, and a style that needs over 16
handles. What's always overridden, or concerns other selectors, is ignored.

Corners become handles, at the nearest whole width. A breakpoint becomes a jump, at the first whole
width that's past it. A style is marked unless it has the sheet's size at every page width from 1 to
3840 px, whole or not. Once read, the curves are independent of each other.

Accepting replaces all the styles in one step of Undo, and leaves the requirement alone. You can't
accept if Body is not checked, if no rule sizes the root or any style, or if the sheet is too long.
Nor can you while it has an opening or closing `style` tag outside a comment, a string or a `url()`.
The table of failures, Correct all and the report name each style that's not checked, until you add
that style or replace the audit.

The page writes its CSS for your selectors, and in px unless the sheet's root is known to be always
16 px. The selectors, that unit and what's not checked are saved, travel in links, and follow Undo
and Redo. The sheet itself is kept only while the page is open.

The limits of this reading follow. Where it misses something, a style that fails on the site can
pass here, with no mark or warning.

- It sees no HTML. So `.hero h1`, `body h1`, `*` and `:is(h1, h2)` are all other selectors than
  `h1`, even where they win on the site. So is `.hero { h1 { … } }`, but a rule that's nested in
  the root, in `body` or in both leaves its style not checked.
- `:where(html)` isn't taken for the root, so a size that it sets makes every rem wrong, in what's
  read and in what's written.
- In `:root, [data-theme=light] { --size: 1rem }`, the other selector is taken to match nothing.
  If it does match the root, the text or something around the text, as `*` would, that value may
  win on the site where it loses here. Only `body` and the style's own selector are noticed.
- An `@import` isn't followed. The page says so before you accept, and still checks the styles.
- It doesn't see inline styles, scripts, `zoom`, transforms, or a reader's own default size. The
  default is always 16 px, though Chromium's is 13 px for `monospace`. And `vi` is always a width,
  even in vertical writing.
- It reads a rule that a browser drops for an unknown pseudo-class or pseudo-element, as in
  `h1, ::-moz-selection`, or for a bad attribute selector, as in `h1, [aria-level=1]`.
- It misses a size that's nested under `&&`, or set directly in an `@scope (h1) { … }`. Of HTML,
  only a `style` tag is noticed, and any other spoils the rule after it.
- A size or a query that a browser would drop as a mistake leaves its style not checked. So do
  `not` and `or` in a query, `all`, an `@property`, and an animation whose keyframes set a size. But
  that animation is missed if a variable names it, or if its name is in quotes.
- It gives up on a style, which is then not checked, at 100 brackets inside each other, 200
  variables that each use the next, or some million tokens to work through at all its breakpoints
  together. That keeps any sheet to a few seconds.
- The CSS that the page writes has no `!important`, so it won't override a size that has. Neither
  the dialog nor the report says when a size has it.
- Two kinds of selector lose a space, so the CSS that's written for them does nothing. One is like
  `h1:nth-child(1 of main *)`. The other has a class that's one escaped digit and then a descendant,
  like `.\32  h1`, and also gives a link that won't open.
- A sheet of over 50,000 lines is read, but isn't shown. The list of selectors shows the first 200
  that match what you've typed, and a style shows all its line numbers but only 50 declarations.

### Proved

These rules are proved for every audit. They cover the answers that site/src/rules works out, and
three things limit them all:

- They're about the audit's curves. That a curve has the sizes of the CSS it was read from is only
  tested, even if it has no mark. A style that's not checked has no curve, and so no verdict.
- How the page and the report draw and word those answers is only tested.
- They don't rule out a crash in place of an answer.

The check:

- Sizes are exactly as "Its rules" describes, even where zoom leaves the page a fractional width.
- An enlargement is rounded down, so 199.99% never counts as 200%.
- A style's failures are just the whole widths in the chosen range where no allowed zoom reaches the
  required enlargement, and those where a heading is below body size.
- The ranges for each of those two problems are in order, and never overlap or touch. A width that
  has both problems is listed under each.
- A style passes just when it has neither problem at any width in the range.
- Text of a fixed size grows by exactly the zoom, and no text grows without one.

What's reported:

- The lists behind the verdict, the table and the report have just those ranges, and the table's
  list leaves out no style.
- In each zoom's row of the map, a checked width gets the one color for its real enlargement. It's a
  passing color just when that zoom is enough there.
- The best zoom is an allowed one, its enlargement is what it really gives, and no other gives more.
- A range's worst width is inside it, and no other width there does worse, by any fraction. The
  same goes for a passing style's closest call.

Marks:

- A paste leaves a mark just when it wasn't read as exact. That the mark gives the right reason,
  rounded or cut off, is only tested.
- Changing a style's curve removes its mark. Setting the same curve again doesn't, and neither
  touches another style's mark.
- A verdict is approximate just when its style is marked, or it's a heading and Body is marked. No
  other verdict depends on a marked style's sizes.

The limit on zoom:

- Switching a step sets the limit as described above.
- Choosing a browser switches on just its steps up to the limit, and leaves the limit as it is. So
  however many are chosen, no zoom above it is allowed.

Corrections:

- Every suggestion passes the same check, makes no style fail at a width where it passed, and
  changes only sizes. The first two are checked on every call, and a proposal that fails is dropped.
- No suggestion puts a heading below body size at a width where it wasn't. That's checked in the
  same way.
- The search for corrections always ends.
- If some allowed zoom is as high as the required enlargement, every failing style gets a
  suggestion, and Correct all makes every style pass.
- The corrections of Correct all, which are also the report's, pass when they're taken together.
  They leave the requirement and the passing styles alone, and drop no style.
- A caution lists just the checked widths where a change newly makes a heading smaller than a lesser
  one, or just those where it leaves a style both under 12 px and smaller than it was. Its ranges
  never overlap or touch. That it's about the right correction is only tested.

Reading a stylesheet is mostly only tested. That includes finding the declarations that could size a
style, ranking them, and noticing what should leave it not checked. These parts are proved:

- Of the declarations that were found, one is only used at widths where every `@media` around it
  holds, and where none that was ranked above it could apply.
- A variable's value only comes from a rule that lists `html` or `:root`, and doesn't list `body` or
  the style's selector. That such a rule does count, that the right style's selector is used, and
  what an `@property` does, are only tested.
- If a rule gives a style's selector a size, the style is either read or named as not checked. This
  leaves out a rule that's nested in another selector's. That no style is skipped is only tested.
- Accepting gives each style just the curve and the mark that it was read with, names just those
  that weren't checked, and leaves the requirement, the browser and the limit on zoom alone.
- A sheet is too long just when it has over 500,000 characters.
- Adding or removing a style takes it off the list of those not checked, and leaves the others on.

CSS and curves:

- The CSS that's written has the checked size in every window and at every zoom, by our own
  statement of what `min-width`, `calc()` and `clamp()` mean. Printing its numbers, in rem or px and
  as decimals or divisions, is only tested. So is choosing the unit that suits the site's root.
- A curve is written as one `clamp()`, with the smaller size first and no media query, just when it
  has two handles with different sizes and no jump.
- No code makes a curve of more than 16 handles. A handle is added just when there's room for one
  and its width is free.

### Checked at run time

- A pasted value or sheet is worked out as straight lines, and a curve is fitted to those. It's only
  called exact if it's within a millionth of a pixel of them at every width. It's proved that the
  fitting never skips this check. That the lines are the CSS's sizes is only tested.
- No two styles share a selector, and a style that's in the audit isn't named as not checked.
- Widths, sizes and zooms stay within their limits, and a curve's handles stay in order.
- A link or a saved audit that breaks one of those limits, or has too many handles, isn't opened,
  and the page says so.

### Only tested

- That corrections are small. They aren't always the smallest possible.
- All that the page draws and says: the chart, the map, the tables and the report. Generated reports
  are read back, and their verdicts, ranges, corrections and cautions are judged by the CSS that
  they print.
- The CSS's text. Every size, rise and width that it can hold is read back. So are generated numbers
  for the middle of a `clamp()`, exactly, and the CSS of generated curves. Chromium also applies the
  built page's CSS for five curves, four of them a `clamp()`, at every width and four zooms.
- Dragging, typing, undo, saving and links, and that an edit outlasts a killed browser. So is the
  question before a link, after a real kill and for each kind of audit that a crash can leave.
- Reading CSS: its syntax, selectors, variables and arithmetic. The built page reads generated
  sheets, and its curves are compared with Chromium's own sizes, at whole and half widths.
- That a size which is nested in the root and `body` is noticed. Chains of them are generated.
- That a `style` tag is refused. Its spelling and its place in the sheet are generated.
- That a value which is pasted after a sheet is read as it would be in that sheet, or is refused for
  its rem. Roots and values are generated.
- How well a marked curve fits. Its corners are rounded to whole widths, and its sizes to 0.01 px
  within the limits above. Any curve is level on a page under 1 px wide, which only a window under
  5 px can give.
- That the CSS which the page writes reads back with the same sizes and no mark.
- That no text freezes or crashes the page. Damaged sheets are generated, and the built page is
  timed on 27 of the longest and worst that we could think of.

## The code

site/src/rules has the plain functions, site/src/state the vars, and site/src/views the markup. The
page tests are beside site/src/app.stet, and the longer proofs are in site/src/rules/proofs.
site/src/rules/css reads CSS, and rules/survey.stet turns what it finds into an audit.

It uses Stet's look, data_table, code_view, undo, icons, tabs, menus, dialog, combobox, toasts,
tooltips and shortcuts. It leaves these parts, which might seem to fit:

- range_slider, since the range's ends have to be exact to the pixel, and so are typed.
- data_table's grid, since a handle's three numbers are easier to find as fields that are always
  open.
- data_table for what a sheet gives each style, since that's a form of six fields with their notes.
- html/css_syntax, since a reading needs line numbers, unquoted `url()`s and comparisons of width.
- zoomable, since a drag on the chart already moves a handle or the probe.
- diff_view, since a correction is a few numbers and a dashed curve, and not a text.
- panes, since the panels have to stack when the window is narrow or zoomed.
