<!doctype html>
<title>Compares imported icons with the files that they came from</title>
<body>
<script type="module">
const svg = (contents, size = 'viewBox="0 0 24 24"') =>
  `<svg xmlns="http://www.w3.org/2000/svg" ${size}>${contents}</svg>`;

// Each is black and white, and has nothing that's too small to import.
const files = {
  curves: svg(`<path d="M2 9C2 1 9 1 9 5s7 4 7-1Q19 1 21 5t0 6T17 15c-3 0-1 6-5 6S8 14 2 20z"/>`),
  arcs: svg(`<path d="M3 7a5 3 30 1 1 8 1a1 2 0 003 1A4 2-60 0 1 20 15a3 3 0 1 0-5 5L3 22a9 40 0 0 0 0-9"/>`),
  shapes: svg(`<rect x="1" y="1" width="9" height="30%" rx="4" ry="1"/><ellipse cx="17" cy="5" rx="6" ry="2"/>
    <circle cx="5" cy="14" r="12%"/><polygon points="12 10 22 11 16 15"/><polyline points="2,23 8,19 22,22"/>`),
  transforms: svg(`<g transform="rotate(20 12 12) scale(.8 -.5) translate(2 -30)"><g transform="skewX(25)">
    <circle cx="6" cy="5" r="4"/></g><rect x="13" y="1" width="6" height="9" rx="2" transform="skewY(-10)"/></g>
    <path transform="matrix(0 1 1 .2 3 14)" d="M1 1a3 3 0 0 1 4 4z"/>`),
  holes: svg(`<path fill-rule="evenodd" d="M1 1h12v12H1zm2 2h8v8H3zm2 4a2 2 0 1 0 4 0 2 2 0 1 0-4 0"/>
    <path d="M14 14h9v9h-9zm2 2v5h5v-5z"/><path d="M1 15h9v8H1zm2 2h5v4H3z"/>`),
  layers: svg(`<rect width="24" height="24" fill="#fff"/><circle cx="12" cy="12" r="12"/>
    <g style="fill:white"><rect x="5" y="5" width="14" height="14" rx="3"/><path fill="currentColor" d="M8 8h8l-4 8"/></g>`),
  tall: svg(`<path d="M-5 25q15-20 30 0t-15 60z"/>`, 'viewBox="-10 10 50 80"'),
  sized: svg(`<circle cx="1in" cy="30" r="5mm"/>`, 'width="120pt" height="60"'),
  harmless: svg(`<script>fetch("ran", { method: "POST", body: "FAILED: a file was run" })<\/script>
    <path onload="parent.has_run = true" d="M2 2h9v9z"/>`),
};

// Files of nearly a million bytes, with what the page should say of each.
const fill_up = (unit, room = 999_000) => unit.repeat(room / unit.length);
const round = (count, radius) => Array.from({ length: count }, (_, i) =>
  [Math.cos, Math.sin].map(f => (12 + radius * f(2 * Math.PI * i / count)).toFixed(4))).join(" ");
const largest = [
  [Array.from({ length: 12 }, (_, i) => `<polygon points="${round(5200, 11.5 - i / 2)}"/>`).join(""), null],
  [`<path fill-rule="evenodd" d="${Array.from({ length: 12 }, (_, i) => `M${round(5200, 11.5 - i / 2)}z`).join("")}"/>`, null],
  [`<polygon points="${round(62_000, 12)}"/>`, null],
  [`<path d="M2 2h9v9z"/>${fill_up('<circle r=".01"/>')}`, null],
  [`<path d="M2 2${fill_up("h9v9h-9v-9")}"/>`, "over 60 corners"],
  [`<path d="M2 12${fill_up("a9 9 0 0118 0a9 9 0 01-18 0")}"/>`, "over 60 corners"],
  [`<path d="M2 12q9-9 18 0${fill_up("t-9 0t9 0")}"/>`, "wasn't imported"],
  [`<g transform="scale(.01)"><path d="M200 200${fill_up("h1v1h-1v-1")}h900v900z"/></g>`, "over 60 corners"],
  [fill_up("<g>", 400_000) + fill_up("</g>", 533_333), "nested too deeply"],
];

async function until(find) {
  while (!find()) await new Promise(resolve => setTimeout(resolve, 1));
  return find();
}

const frame = Object.assign(document.createElement("iframe"), { src: "./", width: 1280, height: 800 });
document.body.append(frame);
await until(() => frame.contentDocument.querySelector("#frame"));
const page = frame.contentDocument;
const button = text => [...page.querySelectorAll("button")].find(it => (it.ariaLabel ?? it.textContent) == text);

function choose(field, name, text) {
  const chosen = new DataTransfer();
  chosen.items.add(new File([text], `${name}.svg`));
  field.files = chosen.files;
  field.dispatchEvent(new Event("change", { bubbles: true }));
}

// Only a real browser takes time to read a file, in which the icon can be changed.
async function change_while_reading() {
  button("Draw").click();
  choose(await until(() => page.querySelector(".properties [type=file]")), "late", files.curves);
  button("Remove this icon").click();
  await until(() => page.body.textContent.includes("late.svg wasn't imported. The icon changed"));
}

// Gives the new icon's paths and takes it away again, or else gives what the page said.
async function add(name, text) {
  button("Add icon").click();
  const field = await until(() => page.querySelector(".add-menu input"));

  // The window loses the focus to a real file chooser, and the menu has to outlast that.
  frame.contentWindow.dispatchEvent(new Event("blur"));
  page.activeElement.dispatchEvent(new FocusEvent("focusout", { bubbles: true }));
  await new Promise(requestAnimationFrame);
  if (!field.isConnected) throw Error("the menu closed while the file was being chosen");

  choose(field, name, text);
  const refusal = () => page.body.textContent.match(`${name}.svg (wasn't imported. [^.]*)`)?.[1];
  await until(() => refusal() || page.querySelector("#keyframe-3"));
  if (refusal()) return { refusal: refusal() };
  const paths = [...page.querySelectorAll("#keyframe-3 .fill")]
    .map(it => ({ path: new Path2D(it.getAttribute("d")), color: it.getAttribute("fill") }));
  button("Undo").click();
  await until(() => !page.querySelector("#keyframe-3"));
  return { paths };
}

function new_board() {
  const board = new OffscreenCanvas(960, 960).getContext("2d", { willReadFrequently: true });
  board.fillStyle = "white";
  board.fillRect(0, 0, 960, 960);
  return board;
}

async function compare(name, text) {
  const { paths, refusal } = await add(name, text);
  if (refusal) throw Error(`${name} ${refusal}`);

  // The browser itself fits the file to the board.
  const root = document.importNode(new DOMParser().parseFromString(text, "image/svg+xml").documentElement, true);
  root.querySelector("script")?.remove();
  root.querySelector("[onload]")?.removeAttribute("onload");
  if (!root.hasAttribute("viewBox")) {
    root.setAttribute("viewBox", `0 0 ${root.width.baseVal.value} ${root.height.baseVal.value}`);
  }
  for (const side of ["width", "height"]) root.setAttribute(side, 960);
  const image = new Image();
  image.src = URL.createObjectURL(new Blob([new XMLSerializer().serializeToString(root)], { type: "image/svg+xml" }));
  await image.decode();
  const [theirs, ours] = [new_board(), new_board()];
  theirs.drawImage(image, 0, 0);

  // Every point of a loop is within 3 units of an outline.
  ours.lineWidth = 6;
  ours.lineJoin = "round";
  document.body.append(root);
  for (const shape of root.querySelectorAll(":is(path, rect, circle, ellipse, polygon, polyline):not([fill='#fff'])")) {
    const length = shape.getTotalLength();
    for (let i = 0; i < 400; i++) {
      const { x, y } = shape.getPointAtLength(length * i / 400).matrixTransform(shape.getCTM());
      if (!paths.some(it => ours.isPointInStroke(it.path, x, y))) throw Error(`${name} misses (${x}, ${y})`);
    }
  }
  root.remove();

  // Away from the outlines' edges, the two pictures are the same.
  for (const { path, color } of paths) {
    ours.fillStyle = color;
    ours.fill(path);
  }
  const [wanted, shown] = [theirs, ours].map(it => it.getImageData(0, 0, 960, 960).data);
  for (let pixel = 0; pixel < 960 * 960; pixel++) {
    if (Math.abs(wanted[4 * pixel] - shown[4 * pixel]) < 192) continue;
    const [x, y] = [pixel % 960 + 0.5, Math.floor(pixel / 960) + 0.5];
    if (!paths.some(it => ours.isPointInStroke(it.path, x, y))) throw Error(`${name} differs at (${x}, ${y})`);
  }
}

let report;
try {
  for (const [name, text] of Object.entries(files)) await compare(name, text);
  if (window.has_run) throw Error("a file was run");
  const times = [];
  for (const [i, [contents, wanted]] of largest.entries()) {
    const start = performance.now();
    const { refusal } = await add(`large-${i}`, svg(contents));
    if (wanted ? !refusal?.includes(wanted) : refusal) throw Error(`large file ${i}: ${refusal ?? "imported"}`);
    times.push(Math.round(performance.now() - start));
  }
  await change_while_reading();
  report = `ok: each icon is what Chromium draws, and the largest files took ${times.join(", ")} ms`;
} catch (error) {
  report = `FAILED: ${error.message}`;
}

fetch("report", { method: "POST", body: report });
</script>
