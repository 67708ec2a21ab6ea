// Stylesheets that several tests use, and short ways to read one.
import ./audit { Audit }
import ./examples { Example }
import ./from_css/survey { Survey }

pub fn surveyed(css: Str, heading: Str = "h1") -> Survey {
  var typed = Example.magazine.audit().all_selectors()
  typed[:h1] = heading
  survey.of(survey.parse(css) else panic("it's too long"), typed)
}

pub fn accept(css: Str, heading: Str = "h1") -> Audit {
  found = surveyed(css, heading: heading)
  expect found.refusal() is none
  found.accepted(Example.magazine.audit())
}

fn joined(lines: [Str]) -> Text { lines.join("\n") }

pub const framework = joined([
  `/* h2 { font-size: 9rem } */`,
  `:root { --body-size: 1rem; }`,
  `body { font-size: var(--body-size); }`,
  `.h1, h1 { font-size: calc(1.375rem + 1.5vw); }`,
  `@media (min-width: 1200px) { .h1, h1 { font-size: 2.5rem; } }`,
  `.hero h1 { font-size: 6rem; height: 50vh; }`,
  `h1::after { content: "} h1 { font-size: 1px }"; }`,
  `@media print { h1 { font-size: 24pt; } }`,
])

pub const small_root = joined([
  `html { font-size: 62.5%; }`,
  `body { font-size: 1.6rem; }`,
  `.title { font-size: 2.4rem; }`,
  `@media screen and (min-width: 48em) { .title { font-size: 7.2rem; } }`,
  `figcaption { font-size: .875em; }`,
])

pub const small_root_with_clamp = joined([
  `html { font-size: 62.5%; }`,
  `body { font-size: 1.6rem; }`,
  `.title { font-size: clamp(2rem, 1rem + 2.5vw, 4rem); }`,
])

pub const small_heading =
  `html { font-size: 62.5% } body { font-size: 1.6rem } h1 { font-size: 1.4rem }`

pub const fluid_root = joined([
  `:root { font-size: clamp(16px, 12px + 1vw, 24px); --ratio: 1.5; }`,
  `html { font-size: 10px; --big: calc(1rem * var(--ratio) * var(--ratio)); }`,
  `@media (width >= 1600px) { :root { --ratio: 2; } }`,
  `h1 { font-size: var(--big); }`,
  `h3 { font-size: var(--missing, 1.25rem); }`,
])

pub const with_max_width = `h1{font-size:40px}@media (max-width:767px){h1{font-size:30px}}`

pub const partly_readable = joined([
  `h1 { font-size: 5vh; }`,
  `h1 { font-size: 3rem !important; }`,
  `h1 { font-size: 1rem; }`,
  `h2 { font-size: 2rem; }`,
  `@container (min-width: 30em) { h2 { font-size: 3rem; } }`,
  `h3 { font-size: 1.5rem; font: bold 2rem serif; }`,
  `@media (min-width: 600px) { h4 { font-size: 20px; } }`,
  `:root { --a: var(--b); --b: var(--a); }`,
  `figcaption { font-size: var(--a); }`,
])

pub const themed = joined([
  `:root, [data-theme=light] { --text: 1rem; }`,
  `:root { --text: 1.125rem; }`,
  `:root, :host { --title: 2.25rem; }`,
  `body { font-size: var(--text); }`,
  `h1 { font-size: var(--title); }`,
])

pub const with_hidden_tags = joined([
  `/* From the <style> in the head */`,
  `.a { background: url("data:image/svg+xml,<svg><style></style></svg>") }`,
  `.b { background: url(data:image/svg+xml,<style></style>) }`,
  `h1 { font-size: 3rem }`,
])

// Thousands of other rules, and then the one with a fluid root.
pub fn of_length(characters: Int) -> Text {
  others = List.filled_by(11_000, i => ".é{i} h1\{font-size:{i}px;color:red}\n").join("")
  others + " ".repeat(characters - others.char_count() - fluid_root.size) + fluid_root
}

pub fn with_steps(count: Int) -> Text {
  steps = List.filled_by(count, i => "@media (min-width:{i + 1}00px)\{h1\{font-size:{21 + i}px}}")
  `h1{font-size:20px}` + steps.join("")
}
