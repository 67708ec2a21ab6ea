<!doctype html>
<meta charset="utf-8">
<title>Has the page and Chromium read the same drawn sheets, for sheets_in_chromium.py</title>
<iframe id="app" width="1280" height="900"></iframe>
<iframe id="site" style="border: 0" srcdoc="<h1></h1><h2></h2><h3></h3><h4></h4><figcaption></figcaption>"></iframe>
<script type="module">
  import { openPage, post, sleep } from "./page.js";

  let [seed, count] = location.hash.slice(1).split(",").map(Number);
  const below = limit => (seed = seed * 48271 % 2147483647) % limit;
  const pick = (...choices) => choices[below(choices.length)];
  const some = (most, make) => Array.from({ length: 1 + below(most) }, make);

  // With `isOdd`, a sheet also has what the page doesn't read, which must never give a wrong size.
  let isOdd;
  const oddly = (usual, ...odd) => isOdd && below(7) == 0 ? pick(...odd) : usual;

  // These numbers make most corners whole, so that most curves claim to be exact.
  function length(depth) {
    const inner = () => length(depth - 1);
    if (depth == 0) {
      const plain = pick("12px", "20PX", "1rem", "1.5rem", "1em", "125%", ".75em", "2e1px");
      return oddly(pick(plain, plain, plain, `var(--${pick("a", "b", "c")}, 18px)`), "3vh", "9pt", "var(--z)");
    }

    return pick(
      () => length(0),
      () => `calc(${inner()} + ${inner()} / 2)`,
      () => `calc((${inner()} + 2 * ${inner()} - 2px)*.5)`,
      () => `${pick("min", "max")}(${some(3, inner).join(",")})`,
      () => `clamp(${inner()}, ${pick("4px + 1vw", "2vi", "50px - 1vw")}, ${pick("32px", "2rem")})`,
    )();
  }

  function query() {
    const [low, high] = [pick("400px", "25em", "600px"), pick("48rem", "1200px")];
    const limit = pick(low, high);
    const exact = pick(`(min-width:${limit})`, `(width < ${limit})`, `(${low} <= width < ${high})`);
    const inexact = pick(`(max-width: ${limit})`, `(width>${limit})`, `(width: ${limit})`);
    const term = pick(exact, exact, exact, exact, inexact);
    return oddly(
      pick(term, term, `screen and ${term}`, `only all and ${exact} and ${term}`, "print"),
      `${term} and (min-height: 1px)`, `not ${term}`, `${term} or (color)`, `print and (color)`,
    );
  }

  const flag = () => pick("", "", "", "", "", " !important");
  const size = () => oddly(
    `font-size:${length(below(3))}${flag()}`,
    "font: 11px serif", "font-size: larger", "font-size: 1px + 9px", "font-size: -9px", "all: initial",
    `@media ${query()} { font-size: 13px }`, "& { font-size: 15px }", "animation: grow 0s both",
  );

  function rule(depth) {
    const rules = () => some(2, () => rule(depth - 1)).join(pick("", "\n"));
    const variable = () => `--${pick("a", "b", "c")}: ${pick("14px", "2rem", oddly("1em", length(1)))}${flag()}`;
    const roots = () => pick("html", ":root", ":root, [data-theme=light]", "#a, html", ":root,:host");
    const styles = () => some(2, () => pick("h1", "H2", "h3", "h4", "figcaption", "body", ".other h1"));
    if (depth > 0 && below(3) == 0) {
      const media = `@media ${some(2, query).join(", ")}`;
      return `${oddly(media, "@layer a", "@supports (color: red)", "@scope (body)")} {${rules()}}`;
    }

    return pick(
      () => `${styles().join(",")} { color: red; ${some(2, size).join(";")} }`,
      () => `${styles().join(" , ")}{${size()}}${oddly("", ";", "}")}`,
      () => `${pick("html", ":root")} { ${size()} }`,
      () => `${oddly(roots(), "body", "h1", "html, body", ":root, h2")} { ${some(2, variable).join(";")} }`,
      () => pick("/* h1 { font-size: 7px } */", `a { content: "}h1{font-size:7px}"; b: url(a'/*) }`),
    )();
  }

  const [app, site] = document.querySelectorAll("iframe");
  const page = await openPage(app);
  const style = site.contentDocument.head.appendChild(document.createElement("style"));
  const tags = { h1: "h1", h2: "h2", h3: "h3", h4: "h4", body: "body", caption: "figcaption" };

  function measure(width) {
    // The sliver keeps the frame from being rounded down to the screen's pixel before.
    site.style.width = `${width + 0.01}px`;
    site.getBoundingClientRect();
    return Object.fromEntries(Object.entries(tags).map(([name, tag]) => {
      const element = site.contentDocument.querySelector(tag);
      return [name, parseFloat(site.contentWindow.getComputedStyle(element).fontSize)];
    }));
  }

  async function accept() {
    if (page.button("Accept").disabled) return null;
    page.press("Accept");
    while (page.all("dialog").length) {
      page.press("Replace");
      await sleep(5);
    }

    return JSON.parse(localStorage[Object.keys(localStorage).find(key => key.endsWith("audit"))]);
  }

  const sheets = [];
  for (let i = 0; i < count; i++) {
    isOdd = i % 2 == 1;
    const start = "@keyframes grow { to { font-size: 77px } } h1, h2, h3, h4, figcaption { font-size: 2em }\n";
    const css = start + some(12, () => rule(2)).join("\n");
    await page.pasteSheet(css);
    style.textContent = css;
    const near = [400, 600, 768, 1200].flatMap(width => [width - 0.5, width, width + 0.5]);
    const widths = [1, 3840, ...near, ...Array.from({ length: 20 }, () => 1 + below(7678) / 2)];
    sheets.push({ css, isOdd, audit: await accept(), sizes: widths.map(width => [width, measure(width)]) });
  }

  post({ sheets, zoom: devicePixelRatio * 100 });
</script>
