<!doctype html>
<meta charset="utf-8">
<title>Times the longest and worst stylesheets, for hostile_sheets_in_chromium.py</title>
<iframe width="1280" height="900"></iframe>
<script type="module">
  import { openPage, post } from "./page.js";

  const every = "html,body,h1,h2,h3,h4,figcaption";

  // Repeats a part for as long as the whole stays within the limit.
  function filled(start, part, end = "") {
    let css = start;
    for (let i = 0; css.length + part(i).length + end.length <= 500_000; i++) css += part(i);
    return css + end;
  }

  const long = "a".repeat(100_000);
  const sized = value => `${every}{font-size:${value}}`;
  const sheets = {
    "other rules": filled("", i => `.a${i} b{font-size:${i}px;color:red}\n`, "h1{font-size:2rem}"),
    "minified": filled("", i => `.a${i}>b,.c{font-size:${i}px;color:red}`, "h1{font-size:2rem}"),
    "not ASCII": filled("", i => `.é😀${i}{font-size:1px;content:"“"}`, "h1{font-size:2rem}"),
    "line breaks": filled("", () => "\n", "h1{font-size:2rem}"),
    "most lines shown": "a{b:c;d:}\n".repeat(49_998) + "h1{font-size:2rem}",
    "one name": filled(".", () => "\\61", "{font-size:1px}h1{font-size:2rem}"),
    "one list": filled("", () => "a,", "h1{font-size:2rem}"),
    "one selector": filled(":is(", () => "a ", "),h1{font-size:2rem}"),
    "open comment": filled("h1{font-size:2rem}", () => "/* "),
    "open rules": filled("h1{font-size:2rem}", () => "a{"),
    "open queries": filled("", () => "@media all{", "h1{font-size:2rem}"),
    "open brackets": filled("h1{font-size:calc", () => "("),
    "open variables": filled(`${every}{font-size:`, () => "var(--a,"),
    "overridden": filled(`${every}{`, () => "font-size:1px;", "font-size:2rem}"),
    "long sum": filled(`${every}{font-size:calc(`, () => "0em + ", "2rem)}"),
    "many corners": filled(`${every}{font-size:calc(`, i => `max(0px,1vw - ${i / 600}px) + `, "0px)}"),
    "many steps": filled(sized("9px"), i => `@media(width>${i / 4}px){h1,body{font-size:${9 + i % 2}px}}`),
    "every width": filled(sized("9px"), i => i < 3840 ? `@media(width>${i}px){${sized("9px")}}` : " "),
    "long query": filled("@media ", i => `(width:${i / 9}px),`, `all{${sized("2rem")}}`),
    "doubling": filled(sized("var(--v0)") + "html{", i => i < 99 ? `--v${i}:var(--v${i + 1},)var(--v${i + 1},);` : " "),
    "chain": filled(sized("var(--v0)") + "html{", i => `--v${i}:var(--v${i + 1});`),
    "long variable": filled(`html{--${long}:;--a:var(--${long})}${every}{font-size:`, () => "var(--a)"),
    "long keyframes": filled(`h1{animation:a;font-size:2rem}@keyframes ${long}{to{`, () => "font:a;"),
    "nested lists": filled("f,i,g,c,a,p,t,o,n,h,b,d,y,fi,ig,gc,ca{", () => "&,&a,&i,&o{", "font-size:1px"),
    "nested ancestors": filled("h2{font-size:2rem}html{body{", () => "&,h,i,.a{", "font-size:1px"),
    "near tags": filled("h1{font-size:2rem}", () => "<</<styl"),
    "too long": "h1{font-size:2rem}\n".repeat(1_000_000),
  };

  const page = await openPage(document.querySelector("iframe"));
  const results = {};
  for (const [name, css] of Object.entries(sheets)) {
    await page.pasteSheet("");
    const start = performance.now();
    const [heading] = await page.pasteSheet(css);
    const said = heading ?? page.all("dialog footer p")[0]?.textContent;
    results[name] = { said, seconds: (performance.now() - start) / 1000 };
  }

  post(results);
</script>
