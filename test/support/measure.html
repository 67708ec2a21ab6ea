<!doctype html>
<meta charset="utf-8">
<title>Measures the page's CSS, for css_in_chromium.py</title>
<iframe id="app" width="1280" height="4000"></iframe>
<iframe id="site" style="border: 0"></iframe>
<script type="module">
  import { openPage, post, sleep } from "./page.js";

  const [app, site] = document.querySelectorAll("iframe");
  const page = await openPage(app, "/" + location.hash);

  // The first screen has a heading's CSS, until the link has been opened.
  let css;
  while (!css) {
    await sleep(50);
    css = page.all(".pair")[0].innerText.match(/body \{.*\}/s)?.[0];
  }
  app.remove();

  const { head, body } = site.contentDocument;
  head.append(Object.assign(document.createElement("style"), { textContent: css }));
  const sizes = [];
  for (let width = 1; width <= 3840; width++) {
    // The frame is `width` pixels of the screen. The sliver keeps it from being rounded down.
    site.style.width = `${(width + 0.02) / devicePixelRatio}px`;
    site.getBoundingClientRect();  // This lays the frame out at its new width.
    sizes.push(parseFloat(site.contentWindow.getComputedStyle(body).fontSize));
  }

  post({ css, sizes, zoom: devicePixelRatio * 100 });
</script>
