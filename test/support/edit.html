<!doctype html>
<meta charset="utf-8">
<title>Reads a handle's size and then changes it, for crash_in_chromium.py</title>
<iframe src="/" width="1280" height="4000"></iframe>
<script type="module">
  const sleep = time => new Promise(resume => setTimeout(resume, time));
  const app = document.querySelector("iframe");
  const field = () => app.contentDocument.querySelector("[aria-label='Size of handle 3']");
  while (!field()) await sleep(50);

  // What a crash took comes back a moment after the page opens.
  await sleep(3000);
  const found = field().value;

  field().value = location.hash.slice(1);
  for (const name of ["input", "change"]) field().dispatchEvent(new Event(name, { bubbles: true }));
  await sleep(3000);
  fetch("/", { method: "POST", body: JSON.stringify(found) });
</script>
