// Loaded ahead of the built page by contrast.py. It measures colors in pictures of the screen.

function luminance(color) {
  const [red, green, blue] = [...color].map((part) => part / 255).map((part) => (part <= 0.04045 ? part / 12.92 : ((part + 0.055) / 1.055) ** 2.4));
  return 0.2126 * red + 0.7152 * green + 0.0722 * blue;
}

const contrast = (one, other) => (Math.max(one, other) + 0.05) / (Math.min(one, other) + 0.05);

// Returns a function that gives the luminance of each of the picture's pixels in a box.
async function read(png) {
  const picture = await createImageBitmap(new Blob([Uint8Array.from(atob(png), (byte) => byte.charCodeAt(0))]));
  const pen = new OffscreenCanvas(picture.width, picture.height).getContext("2d", { willReadFrequently: true });
  pen.drawImage(picture, 0, 0);
  return ({ x, y, width, height }) => {
    const { data } = pen.getImageData(...[x, y, width, height].map((length) => Math.ceil(length * devicePixelRatio)));
    return Array.from({ length: data.length / 4 }, (_, at) => luminance(data.subarray(4 * at, 4 * at + 3)));
  };
}

// Each element's own text that's too faint. A line's top and bottom are left out, in case of a border.
async function faintTexts(png, selector) {
  const pixelsIn = await read(png);
  const isFaint = ({ x, y, width, height }) => {
    const pixels = pixelsIn({ x, y: y + 0.2 * height, width, height: 0.6 * height }).sort((a, b) => a - b);
    return contrast(pixels[0], pixels.at(-1)) < 4.5;
  };
  const all = [...document.querySelectorAll(selector)].filter((element) => !element.closest(".sr-only"));
  return all.filter((element) => linesOf(element).slice(0, 1).some(isFaint)).map((element) => element.textContent);
}

function setVisibility(selector, visibility) {
  for (const element of document.querySelectorAll(selector)) element.style.visibility = visibility;
}

// How much each element changes the picture, where it changes it most.
async function differences(png, otherPng, selector) {
  const [one, other] = [await read(png), await read(otherPng)];
  return [...document.querySelectorAll(selector)].map((element) => {
    const box = element.getBoundingClientRect();
    const behind = other(box);
    return one(box).reduce((most, pixel, at) => Math.max(most, contrast(pixel, behind[at])), 1);
  });
}
