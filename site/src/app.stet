// The frame of the page.
import icons { Icon }
import site
import widgets/tabs
import widgets/toasts
import widgets/tooltips
import ./commands
import ./drawer { Drawer }
import ./editor { Screen }
import ./exporter { ExportDialog }
import ./keys
import ./matcher { Matcher }
import ./player
import ./project { ProjectMenu }
import ./sidebar { Preview, Timing, Twists }
import ./studio
import ./timeline { Timeline }
import ./typing

const config = site.Config { base: "./" }

var is_exporting = false

// Timing is shown for the icon that's open, or else for the last one that the playhead has reached.
live timed_icon: Size = match editor.screen {
  :draw => editor.index
  :match => studio.story.keyframes.find_last_where(it => it.frame <= player.frame) else 0
}

view Page() {
  <div class="studio" on.keydown={keys.press(event)}>
    <Header/>
    <div class="desk">
      <main on.pointerdown={typing.hold()}>
        if studio.is_save_unreadable {
          <p class="alert warning" role="alert">
            "The work saved in this browser couldn't be read, so this is the sample."
          </p>
        }
        <tabs.Panel id="screens">
          match editor.screen {
            :draw => <Drawer/>
            :match => <Matcher/>
          }
        </tabs.Panel>
      </main>
      <aside>
        <Preview/>
        <Twists/>
        <Timing index={@timed_icon}/>
      </aside>
    </div>
    <Timeline/>
    if @is_exporting { <ExportDialog on.close={@is_exporting = false}/> }
    if keys.is_help_open { <keys.Help/> }
    <toasts.ToastList/>
    <tooltips.Tooltips/>
  </div>
}

view Header() {
  <header>
    <h1>"Order Status Icon Morpher"</h1>
    <tabs.Tabs
      id="screens"
      aria-label="Screens"
      items={Screen.all}
      selected={editor.screen}
      on.select={editor.show(value)}
    >
      view label(screen) { {screen.label} }
    </tabs.Tabs>
    <div class="actions">
      <button
        class="ghost icon"
        aria-label="Undo"
        data-tip="Undo"
        disabled={not commands.can_undo}
        on.click={commands.undo()}
      >
        <Icon name={icons.undo_2}/>
      </button>
      <button
        class="ghost icon"
        aria-label="Redo"
        data-tip="Redo"
        disabled={not commands.can_redo}
        on.click={commands.redo()}
      >
        <Icon name={icons.redo_2}/>
      </button>
      <button class="ghost icon" aria-label="Help" data-tip="Help" on.click={keys.open_help()}>
        <Icon name={icons.circle_question_mark}/>
      </button>
      <ProjectMenu/>
      <button class="primary" on.click={@is_exporting = true}>"Export"</button>
    </div>
  </header>
}
