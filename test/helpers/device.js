// Loaded ahead of the built page by device.py.

// These scripts only look, so the page needn't make any sound.
delete window.AudioContext;

let isClipboardRefused = false;
navigator.clipboard.writeText = navigator.clipboard.write = async () => {
  if (isClipboardRefused) throw new DOMException("Refused", "NotAllowedError");
};

// The box of each line of an element's own text.
function linesOf(element) {
  const range = new Range();
  return [...element.childNodes].filter((node) => node.nodeType === Node.TEXT_NODE && node.data.trim()).flatMap((node) => {
    range.selectNode(node);
    return [...range.getClientRects()].filter((line) => line.width > 1);
  });
}

// Whether all of a box is on the screen, with `element` on top there.
function shows(element, box) {
  const across = [box.left + Math.min(6, box.width / 2), box.right - Math.min(6, box.width / 2)];
  const points = across.flatMap((x) => [[x, box.top + 3], [x, box.bottom - 3]]);
  return points.every((point) => element.contains(document.elementFromPoint(...point)));
}
