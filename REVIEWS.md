# Reviews

## 2027-01-08, at b9178ee

I drove the built page in Chromium 156, and tried:

- About 65 odd stylesheets written by hand, and 200 generated ones from a new seed, each compared
  with Chromium's own sizes. Also sheets of 500,000 and 500,001 characters.
- 120 generated curves, two thirds of them a `clamp()`, with handles at the limits and a pixel apart.
  Their CSS had the right sizes in Chromium, and read back with no mark. For half of them, I worked
  out the failing ranges separately in exact fractions, and they matched.
- Odd numbers and selectors, dragging past the edges, typing and then clicking elsewhere, Undo,
  reloading, links, the report and two tabs. Correct all took about a second on the largest audit.

I found nothing wrong in the check, the corrections or the sizes of a `clamp()`. The three bugs all
need unusual CSS. Each case starts from the first screen, and `clamp(24px, 6vw, 96px)` is a size that
fails at 1001–2560 px.

### Bugs, worst first

**1. A rule that's nested in `html` and then `body` is ignored, so a failing heading passes.**
Read and accept:

```css
h1 { font-size: 2rem }
html { body { h1 { font-size: clamp(24px, 6vw, 96px) } } }
```

- Right: Heading 1 is not checked. README.md says that "a rule that's nested in `body` or the root
  leaves its style not checked", as it does with just one of the two. Chromium gives this heading
  24 px at 320, and 96 px at 1600.
- Seen: "Decided by line 1", a fixed 32 px, and "Passes", with no mark or warning. Without line 1,
  it says "It has no rule, so it's left out."

**2. An animation that sets the size is missed if a variable names it, or its name is in quotes.**
Read and accept either sheet:

```css
@keyframes grow { to { font-size: clamp(24px, 6vw, 96px) } }
:root { --enter: grow 0s forwards }
h1 { font-size: 2rem; animation: var(--enter) }
```

```css
@keyframes "grow" { to { font-size: clamp(24px, 6vw, 96px) } }
h1 { font-size: 2rem; animation: grow 0s forwards }
```

- Right: Heading 1 is not checked, which README.md says of "an animation whose keyframes set a
  size". With both sheets, Chromium gives it 24 px at 320, and 96 px at 1600.
- Seen: a fixed 32 px, and "Passes", with no mark or warning.

**3. A class that's one escaped digit, with a descendant, breaks the CSS and the link.** Read
`.\32  h1 { font-size: 3rem }`, with that selector for Heading 1, and accept it. It has two spaces,
and means an `h1` inside `class="2"`.

- Right: the CSS is for her selector, and the selector travels in a link, as README.md says.
- Seen: the panel has `.\000032 h1 { font-size: 3rem; }`, which is another selector, and Chromium
  doesn't apply it to that heading. Opening the copied link gives "That link is damaged, so it wasn't
  opened." Reading the same sheet again gives "It has no rule, so it's left out."

### For the owner to decide

I saw each of these. They follow README.md, or an owner could fairly want them, but they could hurt.

1. **A typical `clamp()` comes back with long divisions,** though the ticket asks for "the sums done
   and the numbers short". This is README.md's open question. Pasting
   `clamp(1.75rem, 0.85rem + 4.5vw, 6rem)` gives `clamp(1.75rem, 5137rem / 6044 + 6800vw / 1511, 6rem)`,
   and the report corrects it to `clamp(2.09375rem, 66677rem / 48352 + 5400vw / 1511, 5.46875rem)`.
   The sizes are right. Should it round to four decimals wherever that changes no verdict or range?
2. **A rule that plainly wins can be left out with no warning.** With each of these, Heading 1
   passes with no mark, though Chromium gives it a size that fails. Should the dialog warn of them?
   - `:where(html) { font-size: clamp(8px, 2vw, 32px) } h1 { font-size: 3rem }`. Resets are written
     this way, and it makes every rem wrong, in what's read and in what's written.
   - `h1 { font-size: 2rem } body h1 { font-size: clamp(24px, 6vw, 96px) }`
   - `h1 { font-size: 2rem } @scope (h1) { font-size: clamp(24px, 6vw, 96px) !important }`
   - `:root, * { --s: clamp(24px, 6vw, 96px) } :root { --s: 2rem } h1 { font-size: var(--s) }`
   - `h1 { font-size: clamp(24px, 6vw, 96px) } h1, ::-moz-selection { font-size: 2rem }`, where
     Chromium drops the second rule.
3. **The field for one value takes 1rem as 16 px, even after a sheet with another root.** Accept
   `html { font-size: 62.5% } body { font-size: 1.6rem } h1 { font-size: 1.4rem }`, and Heading 1
   fails, at 14 px. Paste that same `1.4rem`, and it passes, at 22.4 px. The panel then says "in px
   to suit the site's root" and "The curve now follows that CSS", and nothing about 16 px.
4. **A correction can't override `!important`, and the page doesn't say so.** After
   `h1 { font-size: clamp(24px, 6vw, 96px) !important }`, neither the dialog's declarations nor the
   report has the word. Adding the report's correction to that sheet changes nothing in Chromium.
5. **Chromium's default size for `monospace` is 13 px, and README.md doesn't name that limit.** With
   `html { font-family: monospace } body { font-size: 15px } h1 { font-size: 1rem }`, the heading is
   13 px and so below body size. The page reads 16 px, and passes it.
6. **CSS that's pasted with its `<style>` tags loses its first rule, with no warning.** If that's
   `html { font-size: clamp(8px, 2vw, 32px) }`, then `h1 { font-size: 3rem }` passes as a fixed 48 px.
7. **A sheet that sizes Body only inside an `@layer` can't be accepted,** as with
   `@layer theme { :root, :host { --t: 1rem } } body { font-size: var(--t) }`. The page does say why.

## 2027-01-08, a second look, at bc0193a

The code is the same as above, so those findings still stand. I drove the built page in Chromium 156,
and tried what that review didn't:

- Links after a killed browser, two links in a row, Back, and links that are cut short or re-encoded.
  Also full storage, and a saved audit that's cut short.
- 40 generated audits, with up to six styles and random browsers, zooms and ranges. The table, each
  zoom's row of the map and the reader's percentages matched a separate model in exact fractions. So
  did 15 applied suggestions, with their cautions and Undo.
- Numbers in six locales, double clicks, keys, touch, a 320 px window and forced colors.
- 64 more odd stylesheets and seven real ones, compared with Chromium's sizes wherever they could be
  accepted.

I found nothing wrong in the check or the map. The second bug needs a crash, and the others need
mistaken or unusual CSS. Each case starts from the first screen, and `clamp(24px, 6vw, 96px)` still
fails at 1001–2560 px.

### Bugs, worst first

**1. A rule that a browser drops for a bad attribute selector is read, so a failing heading passes.**
Read and accept this, where the `1` lacks its quotes:

```css
h1 { font-size: clamp(24px, 6vw, 96px) }
h1, [aria-level=1] { font-size: 2rem }
```

- Right: Heading 1 fails, or is not checked, as it is with `h1, #1a`. Chromium drops line 2, and
  gives it 24 px at 320 and 96 px at 1600. README.md says that the cascade is read "as a browser
  would", and the only dropped rules that it excepts are for pseudo-classes.
- Seen: "Decided by line 2", a fixed 32 px, and "Passes", with no mark or warning. It also passes
  with `h1, a[href=/x]`.

**2. After a crash, a link is dropped without a word, and another audit is shown in its place.** In
another browser, copy a link to "A careful scale that passes" with an enlargement of 150. In this
one, type 31 as the size of handle 1, and kill the browser a second later. Start it again, and open
the link.

- Right: it asks "Replace your audit?", as it does after a normal quit, and opens the link if she
  agrees. README.md says that the page asks before a link replaces her work.
- Seen: no question and no message. The link's audit shows for about a tenth of a second. Then her
  earlier one is back, at 200%, and the link is gone from the address. So she may take those verdicts
  for the link's. Her own work isn't lost.
- It also happened with SIGTERM, and with a kill 30 seconds after her first edit to an example that
  she had chosen. It didn't when she had made an edit 10 seconds before the last one.

**3. A size that's nested under `&&` is ignored, so a failing heading passes.** People write `&&` to
raise a rule's specificity. Read and accept:

```css
h1 { font-size: 2rem; && { font-size: clamp(24px, 6vw, 96px) } }
```

- Right: Heading 1 is not checked, which README.md says of CSS nesting, and as it is with one `&`.
  The nested rule is for every `h1`, and Chromium gives 24 px at 320 and 96 px at 1600.
- Seen: "Decided by line 1", a fixed 32 px, and "Passes", with no mark or warning.

**4. A selector loses the space before a `*` in `:nth-child()`, so its CSS does nothing.** Type
`h1:nth-child(1 of main *)` as Heading 1's selector.

- Right: the CSS is for her selector, which in Chromium matches `<main><h1>`.
- Seen: the field and the panel have `h1:nth-child(1 of main*)`, which Chromium doesn't apply.

### For the owner to decide

1. **A correction can make body text too small to read, with no caution.** Accept
   `body { font-size: 1.5vw } h1 { font-size: 4vw } h2 { font-size: 2vw }`. Body's only suggestion is
   "At 3840: 57.6 → 16.5 px". Correct all takes it, and says "Every style passes now". In a 1440 px
   window, Body has then gone from 21.6 px to 8.1 px. Should there be a least size, or a caution?
2. **Adding a handle takes "approximate" off a wrong verdict, though no size changes.** This follows
   README.md. Paste `clamp(100px, 20vw, 400px)`, which is cut off, and passes as approximate. The
   real CSS reaches only 128% at 2560. Add a handle at 2000, and the tab and the report just say that
   it passes. Should the mark stay until a size changes?
3. **`vi` is always taken as a width, and README.md doesn't name that limit.** With
   `html { writing-mode: vertical-rl } h1 { font-size: clamp(24px, 6vi, 96px) }`, Chromium's size
   doesn't change with the width. The page has it rise from 24 to 96 px, with no mark.
4. **With forced colors, the map's legend has no swatches,** so nothing says what its colors mean.
   The chart's failing bands also lose their hatching. An accessibility auditor may use that mode.
