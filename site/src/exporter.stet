// The Export dialog.
import icons { Icon }
import extra/code_view
import widgets/dialog
import widgets/tabs
import ./rules/export { animated_svg, matched_paths }
import ./studio

table Format | label: Str      | file_name: Str            | content_type: Str  | language: Str | about: Str {
  svg        | "Animated SVG"  | "order-status.svg"        | "image/svg+xml"    | "xml"         | "One file that plays by itself in a browser, even in an <img> tag, with no script."
  paths      | "Matched paths" | "order-status-paths.json" | "application/json" | "json"        | "Two paths for each outline in each step, with the same number of points, for an app to blend as the order moves on."
}

pub view ExportDialog(on.close) {
  var format = Format.svg
  live text = match @format {
    :svg => animated_svg(studio.film)
    :paths => matched_paths(studio.film)
  }

  live twisted_frames = studio.film.twists.sum(it => it.last - it.first + 1)

  fn download() {
    Files.download(Files.from_bytes(@format.file_name, @format.content_type, @text))
  }

  <dialog.Dialog class="export" aria-label="Export" on.close={on.close()}>
    <h2>"Export"</h2>
    <tabs.Tabs
      id="formats"
      aria-label="Formats"
      items={Format.all}
      selected={@format}
      on.select={@format = value}
    >
      view label(choice) { {choice.label} }
    </tabs.Tabs>
    <tabs.Panel id="formats">
      <p>{@format.about}</p>
      if @twisted_frames > 0 {
        <p class="alert warning">
          "An outline is still twisted in {@twisted_frames.with_noun("frame", "frames")}."
        </p>
      }
      <code_view.Code
        text={@text}
        title={@format.file_name}
        language={@format.language}
        line_numbers={false}
      />
    </tabs.Panel>
    <footer>
      <button on.click={on.close()}>"Close"</button>
      <button class="primary" on.click={download()}><Icon name={icons.download}/>"Download"</button>
    </footer>
  </dialog.Dialog>
}
