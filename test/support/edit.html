<!doctype html>
<meta charset="utf-8">
<title>Reads a handle's size and then changes it, for crash_in_chromium.py</title>
<iframe width="1280" height="4000"></iframe>
<script type="module">
  import { openPage, post, sleep } from "./page.js";

  const page = await openPage(document.querySelector("iframe"));

  // What a crash took comes back a moment after the page opens.
  await sleep(3000);
  const found = page.field("Size of handle 3").value;

  page.enter("Size of handle 3", location.hash.slice(1));
  await sleep(3000);
  post(found);
</script>
