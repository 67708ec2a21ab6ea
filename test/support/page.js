// Finds and works the built page's controls, in a frame.
export const sleep = time => new Promise(resume => setTimeout(resume, time));

// Gives the script that started the browser its answer.
export const post = answer => fetch("/", { method: "POST", body: JSON.stringify(answer ?? null) });

export async function openPage(frame, address = "/") {
  const all = selector => [...frame.contentDocument.querySelectorAll(selector)];
  const field = label => all(`[aria-label='${label}']`)[0];
  const button = label => all("button").find(each => (each.ariaLabel ?? each.textContent.trim()) == label);
  const fire = (control, name) => control.dispatchEvent(new Event(name, { bubbles: true }));

  async function drawn() {
    await new Promise(resume => frame.contentWindow.requestAnimationFrame(resume));
    await sleep(0);
  }

  // It does nothing if there's no such button.
  function press(label) {
    button(label)?.click();
  }

  function enter(label, text) {
    field(label).value = text;
    for (const name of ["input", "change"]) fire(field(label), name);
  }

  // Pastes a sheet over the last one, and returns what the dialog then says of each style.
  async function pasteSheet(css) {
    press(all("dialog").length ? "Clear it" : "Read a stylesheet");
    while (!all("textarea").length) await drawn();
    const [area] = all("textarea");
    const clipboardData = new DataTransfer();
    clipboardData.setData("text/plain", css);
    area.select();
    if (area.dispatchEvent(new ClipboardEvent("paste", { clipboardData, bubbles: true, cancelable: true }))) {
      area.value = css;
      fire(area, "input");
    }

    await drawn();
    return all(".finding > p:first-child").map(each => each.textContent);
  }

  frame.src = address;
  while (!field("Size of handle 1")) await sleep(50);
  return { all, field, button, press, enter, pasteSheet };
}
