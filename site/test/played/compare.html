<!doctype html>
<title>Compares an exported SVG with the page that it came from</title>
<body>
<script type="module">
const outline = (tone, bend, ...points) => ({ tone, corners: points.map(([x, y]) => ({ x, y, bend })) });
const keyframe = (frame, rest, easing, [red, green, blue], ...outlines) =>
  ({ frame, rest, easing, icon: { name: `At ${frame}`, color: { red, green, blue }, outlines } });

// It starts late, has each easing, and has rests that are 0, ordinary and cut short. Every melt
// takes at least 12 frames.
const awkward = { keyframes: [
  keyframe(30, 0, "ease_in", [240, 106, 42], outline("solid", 0, [100, 100], [400, 100], [400, 400])),
  keyframe(72, 0, "ease_out", [28, 126, 224],
    outline("front", 0, [560, 510], [590, 510], [590, 540]),
    outline("white", 0, [500, 500], [600, 500], [600, 600]),
    outline("solid", 414, [500, 300], [750, 550], [500, 800], [250, 550])),
  keyframe(114, 300, "steady", [14, 158, 122], outline("soft", 0, [0, 0], [0, 960], [960, 960])),
  keyframe(156, 12, "smooth", [0, 0, 0]),
  keyframe(210, 0, "smooth", [222, 52, 104], outline("solid", -200, [900, 100], [900, 700], [300, 400])),
] };

// The triangle is kept apart from the circle that it would melt into.
const parted = structuredClone(awkward);
parted.keyframes[0].icon.outlines[0].apart = parted.keyframes[1].icon.outlines[2].apart = [1];

// The SVG's times are rounded, so it's looked at this many seconds into each frame.
const time_error = 0.00023;

// How far the two may differ, as a part of the whole way. export.tests explains it.
const slack = 0.0011 + 4 * time_error / (12 / 60);

const numbers = text => text.match(/-?[\d.]+(e-?\d+)?/g).map(Number);

async function until(find) {
  while (!find()) await new Promise(resolve => setTimeout(resolve, 1));
  return find();
}

async function open(story) {
  if (story) localStorage.setItem("story", JSON.stringify(story));
  const frame = Object.assign(document.createElement("iframe"), { src: "./", width: 1280, height: 800 });
  document.body.replaceChildren(frame);
  await until(() => frame.contentDocument.querySelector("#frame"));
  return frame.contentWindow;
}

async function download(page) {
  const button = text => [...page.document.querySelectorAll("button")].find(it => it.textContent == text);
  const file = new Promise(resolve => page.URL.createObjectURL = blob => (resolve(blob), "#"));
  button("Export").click();
  (await until(() => button("Download"))).click();
  const text = await (await file).text();
  button("Close").click();
  const parsed = new DOMParser().parseFromString(text, "image/svg+xml");
  if (parsed.querySelector("parsererror")) throw Error("the export isn't XML");
  return document.body.appendChild(document.importNode(parsed.documentElement, true));
}

function expect_near(what, shown, wanted, tolerance) {
  if (shown.length != wanted.length || !shown.every((it, i) => Math.abs(it - wanted[i]) <= tolerance)) {
    throw Error(`${what}: the SVG has ${shown}, and the page has ${wanted}`);
  }
}

async function compare(name, story, last_frame) {
  const page = await open(story);
  const svg = await download(page);
  const playhead = page.document.querySelector("[aria-label=Playhead]");
  svg.pauseAnimations();
  for (let frame = 0; frame <= last_frame; frame++) {
    playhead.value = frame;
    playhead.dispatchEvent(new page.Event("input", { bubbles: true }));
    await until(() => page.document.querySelector("#frame").ariaLabel == `Frame ${frame}`);
    svg.setCurrentTime(frame / 60 + time_error);

    const wanted = [...page.document.querySelectorAll("#frame .fill")];
    const shown = [...svg.querySelectorAll("path")].map(it => getComputedStyle(it))
      .filter(it => it.visibility == "visible");
    const where = `${name}, frame ${frame}`;
    expect_near(`${where}, paths`, [shown.length], [wanted.length], 0);
    wanted.forEach((path, i) => {
      expect_near(`${where}, points`, numbers(shown[i].d), numbers(path.getAttribute("d")), 960 * slack);
      expect_near(`${where}, color`, numbers(shown[i].fill), numbers(path.getAttribute("fill")), 255 * slack + 2);
    });
  }
}

let report = "ok: Chromium plays each export as the page does";
try {
  await compare("the sample", null, 275);
  await compare("the awkward story", awkward, 210);
  await compare("the story with outlines kept apart", parted, 72);
  const page = document.querySelector("iframe").contentDocument;
  page.querySelector(".melt").click();
  await until(() => page.querySelectorAll(".pairs em").length == 2);
} catch (error) {
  report = `FAILED: ${error.message}`;
}

fetch("report", { method: "POST", body: report });
</script>
