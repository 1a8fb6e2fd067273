// Drives one tab of Chromium, with a finger or a mouse that goes by places on the screen.

// The source of a call, to run inside the page.
export const sourceOfCall = (code, args) => `(${code})(...${JSON.stringify(args)})`;

export class Tab {
  isTouch = false;

  constructor(send) {
    this.send = send;
  }

  // Calls a function inside the page.
  async run(code, ...args) {
    const expression = sourceOfCall(code, args);
    const request = { expression, awaitPromise: true, returnByValue: true };
    const { result, exceptionDetails } = await this.send("Runtime.evaluate", request);
    if (exceptionDetails) throw new Error(exceptionDetails.exception.description);
    return result.value;
  }

  // Waits until the page has been drawn again. In the studio no frame comes by itself, so this and
  // the methods that call it would never end there.
  drawn() {
    return this.run(async () => {
      for (const _ of [1, 2]) await new Promise(requestAnimationFrame);
    });
  }

  // A screen that isn't touched has a mouse, and a scroll bar, which comes at the next `resize`.
  setTouch(isTouch) {
    this.isTouch = isTouch;
    return this.send("Emulation.setTouchEmulationEnabled", { enabled: isTouch });
  }

  async resize(width, height) {
    const metrics = { width, height, deviceScaleFactor: 1, mobile: this.isTouch };
    await this.send("Emulation.setDeviceMetricsOverride", metrics);
    await this.drawn();
  }

  async scrollTo(top) {
    await this.run((top) => scrollTo({ top, behavior: "instant" }), top);
    await this.drawn();
  }

  // Scrolls just far enough to show a match, and gives its box.
  async reveal(selector) {
    await this.#scrollIntoView(selector, "nearest");
    return this.box(selector);
  }

  // Scrolls a match to the middle of the screen, and gives its box.
  async center(selector) {
    await this.#scrollIntoView(selector, "center");
    await this.drawn();
    return this.box(selector);
  }

  #scrollIntoView(selector, block) {
    return this.run((selector, block) => {
      document.querySelector(selector).scrollIntoView({ block, behavior: "instant" });
    }, selector, block);
  }

  // Where each match is on the screen. This scrolls nothing.
  boxes(selector) {
    return this.run(
      (selector) =>
        [...document.querySelectorAll(selector)].map((it) => it.getBoundingClientRect().toJSON()),
      selector,
    );
  }

  async box(selector) {
    return (await this.boxes(selector))[0];
  }

  async middle(selector) {
    const { x, y, width, height } = await this.box(selector);
    return { x: x + width / 2, y: y + height / 2 };
  }

  // An element's text, once the page has been drawn again.
  async text(selector) {
    await this.drawn();
    return this.run((selector) => document.querySelector(selector).textContent, selector);
  }

  attribute(selector, name) {
    const read = (selector, name) => document.querySelector(selector).getAttribute(name);
    return this.run(read, selector, name);
  }

  mouse(type, x, y) {
    return this.send("Input.dispatchMouseEvent", { type, x, y, button: "left", clickCount: 1 });
  }

  // Scrolls to a match, and clicks it with the mouse.
  async click(selector) {
    await this.#scrollIntoView(selector, "nearest");
    const { x, y } = await this.middle(selector);
    await this.mouse("mousePressed", x, y);
    await this.mouse("mouseReleased", x, y);
  }

  // Presses each button that has these words, in turn, even if it's out of sight.
  async press(...buttons) {
    for (const words of buttons) {
      await this.run((words) => {
        [...document.querySelectorAll("button")].find((it) => it.textContent === words).click();
      }, words);
      await this.drawn();
    }
  }

  // Presses at the first point, and drags through the rest.
  async drag(points) {
    for (const [index, point] of points.entries()) {
      if (this.isTouch) await this.#touch(index ? "touchMove" : "touchStart", [point]);
      else await this.mouse(index ? "mouseMoved" : "mousePressed", point.x, point.y);
      await this.drawn();
    }
    if (this.isTouch) await this.#touch("touchEnd", []);
    else await this.mouse("mouseReleased", points.at(-1).x, points.at(-1).y);
    await this.drawn();
  }

  tap(point) {
    return this.drag([point]);
  }

  #touch(type, touchPoints) {
    return this.send("Input.dispatchTouchEvent", { type, touchPoints });
  }

  // Writes over the tune, and neither scrolls to the field nor gives it the focus.
  async writeTune(text) {
    await this.run((value) => {
      const field = Object.assign(document.querySelector(".writing input"), { value });
      field.dispatchEvent(new InputEvent("input", { bubbles: true }));
    }, text);
    await this.drawn();
  }

  tune() {
    return this.run(() => document.querySelector(".writing input").value);
  }
}
