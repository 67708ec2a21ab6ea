// Drives the dialog that reads a stylesheet, in a frame that has the built page.
export const sleep = time => new Promise(resume => setTimeout(resume, time));

export async function openReader(frame) {
  const all = selector => [...frame.contentDocument.querySelectorAll(selector)];
  const button = label => all("button").find(each => each.textContent.trim() == label);
  const drawn = async () => {
    await new Promise(resume => frame.contentWindow.requestAnimationFrame(resume));
    await sleep(0);
  };

  while (!button("Read a stylesheet")) await sleep(50);
  return {
    all,
    button,
    drawn,

    // Pastes a sheet over the last one, and returns what the dialog then says of each style.
    async offer(css) {
      (all("dialog").length ? button("Clear it") : button("Read a stylesheet"))?.click();
      while (!all("textarea").length) await drawn();
      const [field] = all("textarea");
      const clipboardData = new DataTransfer();
      clipboardData.setData("text/plain", css);
      field.select();
      if (field.dispatchEvent(new ClipboardEvent("paste", { clipboardData, bubbles: true, cancelable: true }))) {
        field.value = css;
        field.dispatchEvent(new Event("input", { bubbles: true }));
      }

      await drawn();
      return all(".finding > p:first-child").map(each => each.textContent);
    },
  };
}
