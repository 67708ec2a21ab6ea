<!doctype html>
<meta charset="utf-8">
<title>Makes a link, makes an edit or opens a link, for link_after_crash_in_chromium.py</title>
<iframe width="1280" height="4000"></iframe>
<script type="module">
  import { sleep } from "./reader.js";

  const asked = new URLSearchParams(location.hash.slice(1));
  const app = document.querySelector("iframe");
  const all = selector => [...app.contentDocument.querySelectorAll(selector)];
  const field = label => all(`[aria-label='${label}']`)[0];
  const button = label => all("button").find(each => (each.ariaLabel ?? each.textContent.trim()) == label);
  const isAsking = () => all("dialog").some(each => each.textContent.includes("Replace your audit?"));

  async function open(address) {
    app.src = address;
    while (!field("Size of handle 1")) await sleep(50);
  }

  async function press(label) {
    button(label)?.click();
    await sleep(500);
  }

  function enter(label, text) {
    field(label).value = text;
    for (const name of ["input", "change"]) field(label).dispatchEvent(new Event(name, { bubbles: true }));
  }

  const shown = () => [+field("Required enlargement").value, +field("Size of handle 1").value, isAsking()];

  // Waits for each database's writes, and then keeps it busy for a time, as a slow disk would.
  async function holdDatabases(time) {
    for (const { name } of await indexedDB.databases()) {
      const database = await new Promise(resume => indexedDB.open(name).onsuccess = event => resume(event.target.result));
      const stores = [...database.objectStoreNames];
      const store = database.transaction(stores, "readwrite").objectStore(stores[0]);
      await new Promise(resume => store.count().onsuccess = resume);
      const until = performance.now() + time;
      const hold = () => performance.now() < until ? store.count().onsuccess = hold : database.close();
      hold();
    }
  }

  const jobs = {
    async share() {
      await open("/");
      for (const label of ["Examples", "A careful scale that passes"]) await press(label);
      enter("Required enlargement", 150);
      return new Promise(resume => {
        app.contentWindow.navigator.clipboard.writeText = async link => resume(link);
        press("Copy link");
      });
    },

    async edit() {
      await open("/");
      enter("Size of handle 1", 31);
      await sleep(1000);
      await holdDatabases(0);
    },

    // Returns what's shown once the link has opened, and then after each press.
    async follow() {
      const presses = asked.getAll("press");
      await holdDatabases(+asked.get("delay"));
      await open(asked.get("link"));
      for (let left = presses.length ? 150 : 20; left > 0 && !isAsking(); left--) await sleep(100);
      await sleep(500);
      const seen = [shown()];
      for (const label of presses) {
        await press(label);
        seen.push(shown());
      }

      return seen;
    },
  };

  fetch("/", { method: "POST", body: JSON.stringify(await jobs[asked.get("job")]() ?? null) });
</script>
