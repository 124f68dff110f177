// Describes how each of the page's HTML elements is painted, for contrast.py. A browser doesn't
// force the colors of an SVG's shapes.
{
  const pen = new OffscreenCanvas(1, 1).getContext("2d", { willReadFrequently: true });
  const paint = (colors) => {
    for (const color of ["white", ...colors]) {
      pen.fillStyle = color;
      pen.fillRect(0, 0, 1, 1);
    }
    return [...pen.getImageData(0, 0, 1, 1).data].slice(0, 3);
  };

  const backdrop = (element) =>
    element ? [...backdrop(element.parentElement), getComputedStyle(element).backgroundColor] : [];

  const describe = (element) => {
    const style = getComputedStyle(element);
    const layers = backdrop(element);
    const hasText = [...element.childNodes].some((it) => it instanceof Text && it.data.trim());
    const lines = ["borderTop", "borderRight", "borderBottom", "borderLeft", "outline"]
      .filter((line) => style[line + "Style"] != "none" && parseFloat(style[line + "Width"]) > 0)
      .map((line) => [line, style[line + "Style"], paint([...layers, style[line + "Color"]])]);
    const name = (it) => [it.localName, ...it.classList].slice(0, 2).join(".");

    return {
      name: name(element),
      parent: name(element.parentElement),
      tag: element.localName,
      content: element.innerHTML,
      isEmpty: element.children.length == 0 && !hasText,
      ink: hasText ? paint([...layers, style.color]) : null,
      fill: paint(layers),
      behind: paint(layers.slice(0, -1)),
      lines,
      shadow: style.boxShadow,
      shape: [style.opacity, style.fontWeight, style.clipPath, style.visibility],
    };
  };

  [...document.querySelectorAll(".page *")]
    .filter((it) => it instanceof HTMLElement && it.getClientRects().length > 0)
    .filter((it) => it.getBoundingClientRect().width > 0 && !it.matches("input, :disabled"))
    .map(describe);
}
