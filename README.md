# Fluid Text Zoom Check

This page helps an accessibility auditor find out whether browser zoom can enlarge a site's text.
Zooming in narrows a page, so text that's sized by the window shrinks just as it's magnified. The
page finds the window widths where a reader can't make that text large enough, or where a heading is
smaller than body text, and it suggests sizes that work.

To start it, run this in the project's folder and open http://127.0.0.1:8080. You need Stet, and
Node 22.15 or later.

    stet run --watch

The page has no server, and keeps your audit in the browser. Stet's pages are experimental, and this
one has been tried only in Chromium.

## A first audit

The page opens on an example. Leave the requirement at the top as it is: text must reach 200% in
windows of 320 to 2560 px, by one of Chrome's zooms.

1. Press **Read a stylesheet**, paste this CSS, and press **Accept**.

   ```css
   body { font-size: 1rem; }
   h1 { font-size: clamp(1.5rem, 6vw, 6rem); }
   ```

   Each style is now a *curve* of its size against the page's width. Heading 1's has two *handles*,
   at 24 px and 96 px.

2. Read the verdict. Body passes, but Heading 1 fails at **1001–2560 px**. Press that range to look
   at its worst width. In a 1600 px window the heading is 96 px. A zoom of 500% narrows the page to
   320 px, where the heading is 24 px, and magnifies that to 120 px. So the reader gets only 125%.

3. There are three suggested corrections. Press **Apply** beside **Meet in the middle**, which moves
   the handles to 32 px and 80 px. Heading 1 passes.

4. Press **Copy** in the panel called "Heading 1 in CSS", and put this in place of the site's rule.

   ```css
   h1 { font-size: clamp(2rem, 1rem + 4vw, 5rem); }
   ```

You can also drag or type a style's handles, or paste just one font-size. A handle can have a
*jump*, for a layout breakpoint. Press the chart or the map to see what a reader gets at any width.
**Correct all** mends every style at once, and **Download report** and **Copy link** let you pass
the audit on.

With a handle in focus, the arrow keys move it (Shift takes ten steps), J or a double click toggles
its jump, and Delete removes it. Escape cancels a drag, and Ctrl+Z undoes a change.

Before you rely on a pass, read the [known limits](#known-limits) and
[what's proved](#whats-proved-and-whats-only-tested).

## The rules

### The check

Straight lines join a curve's handles, it's level beyond them, and a jump applies from its own width
on. In a window of width W, zoom Z lays the page out at W / Z, and magnifies the curve's size there
by Z. The enlargement is that over the size at W, rounded down, so 199.99% never counts as 200%.

Every whole width in the chosen range is checked for two problems. A style passes if it has neither,
and a width that has both is listed under each.

- No zoom that's switched on reaches the required enlargement.
- With no zoom, a heading is smaller than body text. An equal size passes, and captions aren't
  compared with anything.

An enlargement is a whole number from 110 to 500, a width is one from 1 to 3840, and a size is 4 to
240 px with two decimals at most. A field that refuses an entry gives its limits. A curve has up to
16 handles.

Choosing a browser switches on just its steps up to your *limit on zoom*, and doesn't change that
limit. It's the highest step that was on just after you last switched one, or opened an example. If
that was the browser's top step or higher there's no limit, and if all were off then none comes on.

### Corrections

A suggestion changes only sizes, and passes the same check. It makes no style fail at a width where
it passed, and puts no heading newly below body size. If no allowed zoom is as high as the required
enlargement there are no suggestions, even where a falling curve could pass.

A suggestion cautions you of the checked widths where, with no zoom, it would:

- newly make a heading smaller than any lesser heading, though equal sizes are in order; or
- leave any style both under 12 px and smaller than it was.

Correct all and the report say the same of their corrections taken together. A caution fails no
style and changes no suggestion, so a correction can still make text too small to read.

### Reading CSS

A sheet can have up to 500,000 characters. Each style has a selector, which no other style shares
and which isn't the root's. A rule counts if its list has that very selector, spacing and a tag's
case aside. Every element is taken to sit directly in `body`.

These are read as a browser would, within the known limits:

- The cascade: `!important`, then `:root` over `html`, then the later declaration.
- Media queries, nested too, with `screen`, `all`, `only`, `min-width`, `max-width`, comparisons of
  `width`, `and` and commas. Their em and rem are 16 px. Rules for print or other media are skipped.
- Sizes in px, rem, em, %, vw and vi, with `calc()`, `clamp()`, `min()`, `max()`, brackets and
  `+ - * /`.
- The root's size, which is otherwise 16 px. Body inherits where it has no size.
- `var()` and its fallback, from the root's custom properties. A rule that lists `html` or `:root`
  among other selectors sets the root's, and ranks as if the others weren't there. It counts as
  outside the root if the list also has `body`, or the selector of the style that's being read.

What's always overridden, or concerns other selectors, is ignored. A style is **not checked** if
anything else could decide its size at some width:

- another unit, a keyword, a `font` or `all` shorthand, or an animation whose keyframes set a size;
- another media feature, `not` or `or` in a query, or another at-rule, such as `@property`;
- CSS nesting, which includes a rule that's nested in the root, in `body` or in both;
- a variable that's missing with no fallback, circular or also set outside the root;
- a size or a query that a browser would drop as a mistake.

Nor is a style checked if it needs over 16 handles, or is a heading or caption that's sized at only
some widths, whole or not. The page also gives up on one at 100 brackets inside each other, 200
variables that each use the next, or some million tokens to work through at all its breakpoints
together, which keeps any sheet to a few seconds. The table of failures, Correct all and the report
name each style that's not checked, until you add that style or replace the audit.

Accepting a sheet replaces all the styles in one step of Undo, and leaves the requirement alone.
From then on, the curves are independent of each other. You can't accept a sheet if it's too long,
if Body is not checked, if no rule sizes the root or any style, or if it has an opening or closing
`style` tag outside a comment, a string or a `url()`.

The field for one font-size takes the same sizes, without em or %. It takes 1rem as 16 px, and
refuses a rem while the page writes its CSS in px.

### Approximate verdicts

When CSS is traced as a curve, its corners become handles at the nearest whole width, and a
breakpoint becomes a jump at the first whole width that's past it. Sizes are rounded to 0.01 px, and
cut off at 4 and 240 px. The style is *marked* unless the curve has the CSS's size at every page
width from 1 to 3840 px, whole or not.

A verdict is the curve's, so a marked style's may differ from the site's. It's called approximate
wherever it's given, and while Body is marked, so is every heading's. Figures for a single window,
as on the map and in the reader's view, don't get the word. An exact paste removes the mark, and so
does any other change to that curve, which for a drag is when you let go.

### Writing CSS

The CSS has exactly the sizes that were checked, for your selectors. It's in rem, unless the audit
came from a sheet whose root isn't known to be always 16 px, and then it's in px.

A curve of just two handles, with different sizes and no jump, is one rule with one `clamp()`. A
jump between equal sizes counts as none. Any other curve has a media query wherever its line
changes.

The `clamp()` has the smaller size, then a length and so many vw, then the larger size. Trailing
zeros are left out, and so is that length if it's zero. Nothing is rounded. A number has four
decimals or fewer where that's exact, and otherwise five or six, as a size in rem can. One that
needs more is written as a division, in its lowest terms.

    clamp(1.5rem, 0.5rem + 4vw, 5rem)                  24 px at 400, to 80 px at 1800
    clamp(1rem, 0.984375rem + 0.078125vw, 1.0625rem)   16 px at 320, to 17 px at 1600
    clamp(1rem, 0.5rem + 20vw / 9, 2.5rem)             16 px at 360, to 40 px at 1440

### Saving and sharing

The whole audit is saved, travels in links, and follows Undo and Redo. That includes the marks, the
limit on zoom, the selectors, the CSS's unit and what's not checked. A sheet itself is kept only
while the page is open. All tabs share one audit, and a change in one clears Undo in the others.

The page asks before an example, a link or a stylesheet replaces your own work, and before it
removes a style whose curve you made. For an example or a link, your work is any audit that isn't
one of the examples. For a stylesheet, it's only the curves that you made and that would change.

An earlier version's audit or link opens with no marks, and with the limit that its zooms show. A
link can list up to 16 zooms besides its browser's own. A link or a saved audit that's damaged, or
that breaks one of the limits above, isn't opened, and the page says so.

After a crash, your latest work comes back a moment after the page opens. A link may show first, and
is then opened again over that work, with the usual question.

## Known limits

**A style that fails on the site can pass here, with no mark or warning,** where the page misses
something.

- The check leaves out scrollbars, pinch zoom, and a browser's own rounding and minimum font size.
- The page sees no HTML. So `.hero h1`, `body h1`, `*` and `:is(h1, h2)` are all other selectors
  than `h1`, even where they win on the site, and so is `.hero { h1 { … } }`.
- It doesn't see inline styles, scripts, `zoom`, transforms, or a reader's own default size. The
  default is always 16 px, though Chromium's is 13 px for `monospace`. And `vi` is always a width,
  even in vertical writing.
- `:where(html)` isn't taken for the root, so a size that it sets makes every rem wrong, in what's
  read and in what's written.
- In `:root, [data-theme=light] { --size: 1rem }`, the other selector is taken to match nothing. If
  it does match the root, the text or something around the text, as `*` would, that value may win on
  the site where it loses here.
- It reads a rule that a browser drops for an unknown pseudo-class or pseudo-element, as in
  `h1, ::-moz-selection`, or for a bad attribute selector, as in `h1, [aria-level=1]`.
- It misses a size that's nested under `&&`, or set directly in an `@scope (h1) { … }`. It misses an
  animation if a variable names it, or if its name is in quotes.
- Any HTML in a sheet other than a `style` tag goes unnoticed, and spoils the rule after it.
- Adding a handle takes the mark off a verdict that may still be wrong, though no size changes.

**Some sheets can't be read in full.**

- An `@import` isn't followed. The page says so before you accept, and still checks the styles.
- `@layer` isn't read, so you can't accept a sheet that sizes Body only inside one, or by a variable
  that's only set there.
- A sheet of over 50,000 lines is read, but isn't shown. The list of selectors shows the first 200
  that match what you've typed, and a style shows all its line numbers but only 50 declarations.

**The CSS that's written may not be what you want.**

- It has no `!important`, so it won't override a size that has. Neither the dialog nor the report
  says when a size has it.
- Two kinds of selector lose a space, so their CSS does nothing. One is like
  `h1:nth-child(1 of main *)`. The other has a class that's one escaped digit and then a descendant,
  like `.\32  h1`. That one also gives a link that won't open, and has no rule if the sheet is read
  again.
- A typical `clamp()` comes back with long divisions, once its corners are at whole widths. So
  `0.85rem + 4.5vw`, between 1.75rem and 6rem, becomes `5137rem / 6044 + 6800vw / 1511`.

**The page itself has two gaps.**

- With forced colors, the map's legend has no swatches, and the chart's failing bands lose their
  hatching.
- If you open a link after a crash, and reload in the moment before your work is back, your work is
  safe but you have to follow the link again.

## What's proved, and what's only tested

In short, the check and the corrections are proved for every audit. Reading a site's CSS is mostly
only tested, and so is all that the page draws and says.

### Proved

The proofs are about the answers that site/src/rules works out from the audit's curves. A style
that's not checked has no curve, and so no verdict. No proof rules out a crash in place of an
answer.

The check:

- Sizes, enlargements, failures and verdicts are exactly as [The check](#the-check) describes, even
  where zoom leaves the page a fractional width. Text of a fixed size grows by exactly the zoom, and
  no text grows without one.
- Each problem's ranges are in order, and never overlap or touch. The lists behind the verdict, the
  table and the report have just those ranges, and the table's list leaves out no style.
- In each zoom's row of the map, a checked width gets the one color for its real enlargement. It's a
  passing color just when that zoom is enough there.
- The best zoom is an allowed one, its enlargement is what it really gives, and no other gives more.
- A range's worst width is inside it, and no other width there does worse, by any fraction. The same
  goes for a passing style's closest call.
- The limit on zoom is set and kept as described, however many browsers are chosen.
- No code makes a curve of more than 16 handles. A handle is added just when there's room for one
  and its width is free.

Corrections:

- The search always ends, and a suggestion changes only sizes.
- If some allowed zoom is as high as the required enlargement, every failing style gets a
  suggestion, and Correct all makes every style pass.
- The corrections of Correct all, which are also the report's, pass when they're taken together.
  They leave the requirement and the passing styles alone, and drop no style.
- Both kinds of caution list just the widths that [Corrections](#corrections) describes, in ranges
  that never overlap or touch. That a caution is about the right correction is only tested.

Parts of reading a sheet:

- Of the declarations that were found, one is only used at widths where every `@media` around it
  holds, and where none that was ranked above it could apply.
- A variable's value only comes from a rule that lists `html` or `:root`, and doesn't list `body` or
  the style's selector. That such a rule does count, and that the right style's selector is used,
  are only tested.
- If a rule gives a style's selector a size, the style is either read or named as not checked. This
  leaves out a rule that's nested in another selector's. That no style is skipped is only tested.
- A sheet is refused for its length just when it's over the limit.
- Accepting gives each style just the curve and the mark that it was read with, names just those
  that weren't checked, and leaves the requirement, the browser and the limit on zoom alone.
- Adding or removing a style takes it off the list of those not checked, and leaves the others on.

Marks:

- A paste leaves a mark just when it wasn't traced as exact. That the mark gives the right reason,
  rounded or cut off, is only tested.
- Changing a style's curve removes its mark. Setting the same curve again doesn't, and neither
  touches another style's mark.
- A verdict is approximate just when [the rule](#approximate-verdicts) says, and no other verdict
  depends on a marked style's sizes.

Writing CSS:

- The CSS has the checked size in every window and at every zoom, by our own statement of what
  `min-width`, `calc()` and `clamp()` mean. Printing its numbers and choosing its unit are only
  tested.
- A curve is written as one `clamp()`, with the smaller size first and no media query, just when
  [Writing CSS](#writing-css) says.

### Checked on every call

- A proposed correction is dropped unless it passes the check and harms no style, as described. It's
  proved that no suggestion skips this.
- CSS is worked out as straight lines, and a traced curve is only called exact if it's within a
  millionth of a pixel of them at every width. It's proved that tracing never skips this.
- Widths, sizes and zooms stay within their limits, a curve's handles stay in order, no two styles
  share a selector, and a style that's in the audit isn't named as not checked.

### Only tested

- That a curve has the sizes of the CSS that it was traced from, even if it has no mark. That covers
  syntax, selectors, variables and arithmetic, finding and ranking the declarations, and noticing
  what should leave a style not checked. The built page reads generated sheets, and its curves are
  compared with Chromium's own sizes, at whole and half widths. Tests also generate nesting in the
  root and `body`, `style` tags, and values that are pasted under a sheet's root.
- How well a marked curve fits. Any curve is level on a page under 1 px wide, which only a window
  under 5 px can give.
- That no text freezes or crashes the page. Damaged sheets are generated, and the built page is
  timed on 27 of the longest and worst that we could think of.
- That corrections are small. They aren't always the smallest possible.
- The CSS's text. Every size, rise and width that it can hold is read back, and so are generated
  numbers for the middle of a `clamp()`. The CSS of generated curves reads back with the same sizes
  and no mark. Chromium applies the built page's CSS for five curves, four of them a `clamp()`, at
  every width and four zooms.
- The chart, the map, the tables and the report. Generated reports are read back, and their
  verdicts, ranges, corrections and cautions are judged by the CSS that they print.
- Dragging, typing, Undo, saving, links and the questions before a loss. A real browser is killed,
  to see that an edit outlasts it and that a link still asks.

## Working on the code

    stet test            # runs the tests, some of them in Chromium
    stet test --scripts  # also tries the built page in Chromium, with Python 3.10 or later
    stet prove           # proves the claims
    stet release         # writes the site to site/dist

| Folder | What's there |
|-|-|
| site/src/rules | Plain functions, with their claims and tests. Longer proofs are in proofs/. |
| site/src/rules/css | Works out the sizes that CSS gives, as straight lines. |
| site/src/rules/from_css | Traces those as curves, for one font-size or a whole sheet. |
| site/src/state | The vars: the open audit, saving it, links, and the questions before a loss. |
| site/src/views | The markup. |
| site/src | app.stet, and the page tests by subject, which share helpers.tests. |
| test | The scripts for Chromium, which work the page through support/page.js. |

The page uses Stet's look, data_table, code_view, undo, icons, tabs, menus, dialog, combobox,
toasts, tooltips and shortcuts. It leaves these parts, which might seem to fit:

- range_slider, since the range's ends have to be exact to the pixel, and so are typed.
- data_table's grid, since a handle's three numbers are easier to find as fields that are always
  open.
- data_table for what a sheet gives each style, since that's a form of six fields with their notes.
- html/css_syntax, since a reading needs line numbers, unquoted `url()`s and comparisons of width.
- zoomable, since a drag on the chart already moves a handle or the probe.
- diff_view, since a correction is a few numbers and a dashed curve, and not a text.
- panes, since the panels have to stack when the window is narrow or zoomed.
