<!doctype html>
<meta charset="utf-8">
<title>Makes a link, makes an edit or opens a link, for link_after_crash_in_chromium.py</title>
<iframe width="1280" height="4000"></iframe>
<script type="module">
  import { openPage, post, sleep } from "./page.js";

  const asked = new URLSearchParams(location.hash.slice(1));
  const app = document.querySelector("iframe");
  const isAsking = page => page.all("dialog").some(each => each.textContent.includes("Replace your audit?"));
  const shown = page =>
    [+page.field("Required enlargement").value, +page.field("Size of handle 1").value, isAsking(page)];

  // Waits for each database's writes, and then keeps it busy for a time, as a slow disk would.
  async function holdDatabases(time) {
    for (const { name } of await indexedDB.databases()) {
      const database = await new Promise(resume => indexedDB.open(name).onsuccess = event => resume(event.target.result));
      const stores = [...database.objectStoreNames];
      const store = database.transaction(stores, "readwrite").objectStore(stores[0]);
      await new Promise(resume => store.count().onsuccess = resume);
      const until = performance.now() + time;
      const hold = () => performance.now() < until ? store.count().onsuccess = hold : database.close();
      hold();
    }
  }

  const jobs = {
    async share() {
      const page = await openPage(app);
      for (const label of ["Examples", "A careful scale that passes"]) {
        page.press(label);
        await sleep(500);
      }

      page.enter("Required enlargement", 150);
      return new Promise(resume => {
        app.contentWindow.navigator.clipboard.writeText = async link => resume(link);
        page.press("Copy link");
      });
    },

    async edit() {
      const page = await openPage(app);
      page.enter("Size of handle 1", 31);
      await sleep(1000);
      await holdDatabases(0);
    },

    // Returns what's shown once the link has opened, and then after each press.
    async follow() {
      const presses = asked.getAll("press");
      await holdDatabases(+asked.get("delay"));
      const page = await openPage(app, asked.get("link"));
      for (let left = presses.length ? 150 : 20; left > 0 && !isAsking(page); left--) await sleep(100);
      await sleep(500);
      const seen = [shown(page)];
      for (const label of presses) {
        page.press(label);
        await sleep(500);
        seen.push(shown(page));
      }

      return seen;
    },
  };

  post(await jobs[asked.get("job")]());
</script>
