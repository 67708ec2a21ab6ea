# Reviews

## 2027-01-08, at b9178ee

I drove the built page in Chromium 156, and tried:

- About 65 odd stylesheets written by hand, and 200 generated ones from a new seed, each compared
  with Chromium's own sizes. Also sheets of 500,000 and 500,001 characters.
- 120 generated curves, two thirds of them a `clamp()`, with handles at the limits and a pixel apart.
  Their CSS had the right sizes in Chromium, and read back with no mark. For half of them, I worked
  out the failing ranges separately in exact fractions, and they matched.
- Odd numbers and selectors, dragging past the edges, typing and then clicking elsewhere, Undo,
  reloading, links, the report and two tabs. Correct all took about a second on the largest audit.

I found nothing wrong in the check, the corrections or the sizes of a `clamp()`. The three bugs all
need unusual CSS. Each case starts from the first screen, and `clamp(24px, 6vw, 96px)` is a size that
fails at 1001–2560 px.

### Bugs, worst first

**1. A rule that's nested in `html` and then `body` is ignored, so a failing heading passes.**
Read and accept:

```css
h1 { font-size: 2rem }
html { body { h1 { font-size: clamp(24px, 6vw, 96px) } } }
```

- Right: Heading 1 is not checked. README.md says that "a rule that's nested in `body` or the root
  leaves its style not checked", as it does with just one of the two. Chromium gives this heading
  24 px at 320, and 96 px at 1600.
- Seen: "Decided by line 1", a fixed 32 px, and "Passes", with no mark or warning. Without line 1,
  it says "It has no rule, so it's left out."

**2. An animation that sets the size is missed if a variable names it, or its name is in quotes.**
Read and accept either sheet:

```css
@keyframes grow { to { font-size: clamp(24px, 6vw, 96px) } }
:root { --enter: grow 0s forwards }
h1 { font-size: 2rem; animation: var(--enter) }
```

```css
@keyframes "grow" { to { font-size: clamp(24px, 6vw, 96px) } }
h1 { font-size: 2rem; animation: grow 0s forwards }
```

- Right: Heading 1 is not checked, which README.md says of "an animation whose keyframes set a
  size". With both sheets, Chromium gives it 24 px at 320, and 96 px at 1600.
- Seen: a fixed 32 px, and "Passes", with no mark or warning.

**3. A class that's one escaped digit, with a descendant, breaks the CSS and the link.** Read
`.\32  h1 { font-size: 3rem }`, with that selector for Heading 1, and accept it. It has two spaces,
and means an `h1` inside `class="2"`.

- Right: the CSS is for her selector, and the selector travels in a link, as README.md says.
- Seen: the panel has `.\000032 h1 { font-size: 3rem; }`, which is another selector, and Chromium
  doesn't apply it to that heading. Opening the copied link gives "That link is damaged, so it wasn't
  opened." Reading the same sheet again gives "It has no rule, so it's left out."

### For the owner to decide

I saw each of these. They follow README.md, or an owner could fairly want them, but they could hurt.

1. **A typical `clamp()` comes back with long divisions,** though the ticket asks for "the sums done
   and the numbers short". This is README.md's open question. Pasting
   `clamp(1.75rem, 0.85rem + 4.5vw, 6rem)` gives `clamp(1.75rem, 5137rem / 6044 + 6800vw / 1511, 6rem)`,
   and the report corrects it to `clamp(2.09375rem, 66677rem / 48352 + 5400vw / 1511, 5.46875rem)`.
   The sizes are right. Should it round to four decimals wherever that changes no verdict or range?
2. **A rule that plainly wins can be left out with no warning.** With each of these, Heading 1
   passes with no mark, though Chromium gives it a size that fails. Should the dialog warn of them?
   - `:where(html) { font-size: clamp(8px, 2vw, 32px) } h1 { font-size: 3rem }`. Resets are written
     this way, and it makes every rem wrong, in what's read and in what's written.
   - `h1 { font-size: 2rem } body h1 { font-size: clamp(24px, 6vw, 96px) }`
   - `h1 { font-size: 2rem } @scope (h1) { font-size: clamp(24px, 6vw, 96px) !important }`
   - `:root, * { --s: clamp(24px, 6vw, 96px) } :root { --s: 2rem } h1 { font-size: var(--s) }`
   - `h1 { font-size: clamp(24px, 6vw, 96px) } h1, ::-moz-selection { font-size: 2rem }`, where
     Chromium drops the second rule.
3. **The field for one value takes 1rem as 16 px, even after a sheet with another root.** Accept
   `html { font-size: 62.5% } body { font-size: 1.6rem } h1 { font-size: 1.4rem }`, and Heading 1
   fails, at 14 px. Paste that same `1.4rem`, and it passes, at 22.4 px. The panel then says "in px
   to suit the site's root" and "The curve now follows that CSS", and nothing about 16 px.
4. **A correction can't override `!important`, and the page doesn't say so.** After
   `h1 { font-size: clamp(24px, 6vw, 96px) !important }`, neither the dialog's declarations nor the
   report has the word. Adding the report's correction to that sheet changes nothing in Chromium.
5. **Chromium's default size for `monospace` is 13 px, and README.md doesn't name that limit.** With
   `html { font-family: monospace } body { font-size: 15px } h1 { font-size: 1rem }`, the heading is
   13 px and so below body size. The page reads 16 px, and passes it.
6. **CSS that's pasted with its `<style>` tags loses its first rule, with no warning.** If that's
   `html { font-size: clamp(8px, 2vw, 32px) }`, then `h1 { font-size: 3rem }` passes as a fixed 48 px.
7. **A sheet that sizes Body only inside an `@layer` can't be accepted,** as with
   `@layer theme { :root, :host { --t: 1rem } } body { font-size: var(--t) }`. The page does say why.
