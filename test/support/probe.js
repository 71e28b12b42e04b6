// Runs in the page, for the scripts in test/. It only measures, and judges nothing.
window.probe = {
  all: selector => [...document.querySelectorAll(selector)],
  texts: selector => probe.all(selector).map(element => element.textContent.trim()),

  async until(selector) {
    while (!document.querySelector(selector)) await new Promise(requestAnimationFrame);
    await Promise.allSettled(document.getAnimations().map(animation => animation.finished));
  },

  async click(selector, text) {
    probe.all(selector).find(element => element.textContent.includes(text)).click();
    await new Promise(requestAnimationFrame);
  },

  addStyle(text) {
    const sheet = new CSSStyleSheet();
    sheet.replaceSync(text);
    document.adoptedStyleSheets.push(sheet);
  },

  // The middle of each part's top edge, where the pointer is over nothing that's inside a surface.
  spots: root =>
    probe.all(`${root} [data-role]`).map(element => {
      const { left, top, width } = element.getBoundingClientRect();
      return { x: left + width / 2, y: top + 2 };
    }),

  box(selector) {
    const { x, y, width, height } = document.querySelector(selector).getBoundingClientRect();
    const [left, top] = [Math.floor(x), Math.floor(y)];
    const [right, bottom] = [Math.ceil(x + width), Math.ceil(y + height)];
    return { x: left, y: top, width: right - left, height: bottom - top };
  },

  // Each color in an element's own style, beside the one that the browser uses for it.
  givenColors: () =>
    probe.all("[style]").flatMap(element =>
      ["color", "background-color", "fill"]
        .filter(property => element.style.getPropertyValue(property))
        .map(property => [
          `the ${property} of ${element.cloneNode().outerHTML}`,
          element.style.getPropertyValue(property),
          getComputedStyle(element).getPropertyValue(property),
        ]),
    ),

  // Where an element's words or icon are drawn, even if they spill over its sides.
  inkBox(element) {
    const range = document.createRange();
    range.selectNodeContents(element);
    const [own, ink] = [element.getBoundingClientRect(), range.getBoundingClientRect()];
    return [ink.left, Math.max(own.top, ink.top), ink.right, Math.min(own.bottom, ink.bottom)];
  },

  // A strip along the top of a surface, clear of its corners and of what's on it.
  fillBox(element) {
    const { left, top, width } = element.getBoundingClientRect();
    return [left + width * 0.4, top + 1, left + width * 0.6, top + 3];
  },

  async canvasOf(png) {
    const bytes = Uint8Array.from(atob(png), letter => letter.charCodeAt(0));
    const picture = await createImageBitmap(new Blob([bytes]));
    const canvas = new OffscreenCanvas(picture.width, picture.height).getContext("2d");
    canvas.drawImage(picture, 0, 0);
    return canvas;
  },

  // Covers the top of the window with a square of each CSS color, ten pixels wide.
  addSquares(colors) {
    for (const [at, color] of colors.entries()) {
      const square = document.body.appendChild(document.createElement("div"));
      square.style.cssText = `position: fixed; z-index: 99; top: 0; left: ${at * 10}px;
        width: 10px; height: 10px; background: ${color}; forced-color-adjust: none`;
    }
  },

  async readSquares(png, count) {
    const canvas = await probe.canvasOf(png);
    return Array.from({ length: count }, (_, at) => {
      const [red, green, blue] = canvas.getImageData(at * 10 + 5, 5, 1, 1).data;
      return (red << 16) | (green << 8) | blue;
    });
  },

  // How each element's text is drawn.
  inks: selector =>
    probe.all(selector).map(element => {
      const { color, backgroundColor, fontStyle, fontWeight } = getComputedStyle(element);
      return [color, backgroundColor, fontStyle, fontWeight].join(" ");
    }),

  // For each part of the sample or a thumbnail, counts the pixels of each color in a screenshot.
  async measure(root, surfaces, png, scale) {
    const canvas = await probe.canvasOf(png);
    const origin = probe.box(root);
    const parts = probe.all(`${root} [data-role]`);

    return parts.map(element => {
      const isSurface = element.matches(surfaces);
      const [left, top, right, bottom] = (isSurface ? probe.fillBox : probe.inkBox)(element);
      const [x, y] = [Math.ceil((left - origin.x) * scale), Math.ceil((top - origin.y) * scale)];
      const size = [right - left, bottom - top].map(length => Math.floor(length * scale) - 1);
      const { data } = canvas.getImageData(x, y, ...size);
      const counts = new Map();
      for (let at = 0; at < data.length; at += 4) {
        const code = (data[at] << 16) | (data[at + 1] << 8) | data[at + 2];
        counts.set(code, (counts.get(code) ?? 0) + 1);
      }

      return {
        role: Number(element.dataset.role),
        parent: parts.indexOf(element.parentElement.closest(surfaces)),
        isSurface,
        pixels: [...counts],
      };
    });
  },
};
