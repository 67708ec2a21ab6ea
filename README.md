# Fluid Text Zoom Check

Zooming in narrows a page, so text that scales with the window shrinks just as it's magnified. This
page finds the window widths where a reader can't enlarge it enough, and suggests sizes that work.

It's written in Stet, whose pages are experimental, and has been tried only in Chromium. It has no
server, and keeps your audit in the browser.

## Using it

1. Set the requirement at the top: the enlargement, the widths to check and the allowed zooms.
2. Choose a style, and drag its handles. You can also type them, or paste a site's `clamp()`.
   A handle can have a jump, for a layout breakpoint.
3. Read the failing ranges. Press the chart or the map to see what a reader gets at that width.
4. Apply a correction. Then copy the CSS, download a report, or send a link.

With a handle in focus, the arrow keys move it (Shift takes ten steps), J or a double click toggles
its jump, and Delete removes it. Escape cancels a drag, and Ctrl+Z undoes a change.

    stet run --watch    # serves it at http://127.0.0.1:8080, with Node 22.15 or later
    stet test           # runs the tests, some of them in Chromium
    stet prove          # proves the claims
    stet release        # writes the site to site/dist

## Open questions

The brief leaves these open, and this is what the page does.

- **Are headings compared with body text under zoom?** No, only with no zoom, in the chosen range. A
  heading that's too small only on a page narrower than that range isn't reported, though a reader
  who zooms could see it. Lower the narrowest window to check those too.
- **Does a heading below body size fail?** Yes, and one of equal size passes. Headings aren't
  compared with each other, and captions aren't compared with anything.
- **Is every zoom allowed, or only a browser's steps?** Only the steps that are switched on.

## Its rules

In a window of width W, zoom Z lays the page out at W / Z, and magnifies the curve's size there by
Z. The enlargement is that over the size at W. Straight lines join the handles, the curve is level
beyond them, and a jump applies from its own width on. Scrollbars, pinch zoom, and a browser's own
rounding and minimum font size are left out.

Widths go up to 3840 px, sizes from 4 to 240 px, and a curve has up to 16 handles.

### Proved

These hold for every audit, of the functions in site/src/rules.

- Sizes follow the description above exactly, even where W / Z isn't a whole width.
- An enlargement is rounded down, so 199.99% never counts as 200%.
- A whole-pixel width is in a zoom failure just when it's in the chosen range and no allowed zoom
  reaches the required enlargement there. Likewise for a heading that's below body size.
- A style's ranges for each of those two problems are in order, and never overlap or touch. A width
  that has both problems is listed under each.
- A style passes just when it has neither problem at any width in the range.
- Every suggested correction passes that same check, and makes no style fail at a width where it
  passed. The search itself isn't proved: each of its proposals is checked, and dropped if it fails.
- Text of a fixed size grows by exactly the zoom, and no text grows without one.

### Only tested

- That a correction is found whenever some allowed zoom is as high as the required enlargement, and
  that Correct all then makes every style pass. Corrections change only sizes. They're small, but
  not always the smallest possible.
- All that the page draws and says: the chart, the map, the worst widths, the CSS and the report.
- Dragging, typing, undo, saving and links.
- Reading pasted CSS. Its corners are rounded to whole widths and its sizes kept within the limits
  above, and the page says when that has happened.

## The code

site/src/rules has the plain functions, site/src/state the vars, and site/src/views the markup. The
page tests are beside site/src/app.stet.

It uses Stet's look, data_table, code_view, undo, icons, tabs, menus, dialog, toasts, tooltips and
shortcuts. It leaves these parts, which might seem to fit:

- range_slider, since the range's ends have to be exact to the pixel, and so are typed.
- data_table's grid, since a handle's three numbers are easier to find as fields that are always open.
- zoomable, since a drag on the chart already moves a handle or the probe.
- diff_view, since a correction is a few numbers and a dashed curve, and not a text.
- panes, since the panels have to stack when the window is narrow or zoomed.
