// The page: the bed, and the sill below it that holds the tools.
import browser
import widgets/dialog
import widgets/shortcuts
import widgets/toasts
import widgets/tooltips
import ./herbarium/cabinet
import ./herbarium/herbarium { Herbarium }
import ./page/controls
import ./page/double_press
import ./page/gpu_watch
import ./page/help { Help }
import ./page/keyboard
import ./page/play
import ./page/pointer
import ./page/readout { Readout, Tags }
import ./page/toolbar { Toolbar }

// Every index, sum and conversion in the program is proved safe, apart from counting by ones.
must only panic explicitly

// A saved sheet is only erased when the gardener has said yes.
claim before cabinet.erase(_) { dialog.confirm returned true }
claim never uses Storage.set_file except [cabinet.save, cabinet.erase]

var keys = shortcuts.Listener()

fn run_shortcut(event: KeyEvent) {
  command = @keys.press(event, toolbar.commands) else return
  if not event.repeat { controls.run(command) }
}

view Page() {
  <main
    class="dark"
    on.mount={double_press.watch()}
    on.pointerdown={double_press.press(event)}
    on.pointerup={double_press.lift(event)}
    on.keydown={run_shortcut(event)}
  >
    <div class="bed">
      <canvas
        class.looking={controls.tool == :look}
        role="application"
        tabindex="0"
        aria-label="A slice of soil behind glass, where roots search for water and minerals."
        on.mount={play.draw_on(element)}
        on.pointerdown={pointer.press(event)}
        on.pointermove={pointer.move(event)}
        on.pointerup={pointer.lift(event)}
        on.pointercancel={pointer.cancel(event)}
        on.wheel.prevent={pointer.turn_wheel(event)}
        on.mousedown={event.prevent_default()}  // A click isn't to bring up the keys' ring.
        on.keydown={keyboard.press(event)}
        on.keyup={keyboard.lift(event)}
        on.blur={keyboard.let_go()}
      ></canvas>
      <div
        class="ring"
        style.left="{F64(keyboard.ring.x) * 100.0}%"
        style.top="{F64(keyboard.ring.y) * 100.0}%"
      ></div>
      <Tags/>
      if gpu_watch.has_gpu == false { <p class="notice">"This page needs WebGPU."</p> }
    </div>
    <div class="sill">
      <hgroup><h1>"Roots Behind Glass"</h1><p>{toolbar.hint(controls.tool)}</p></hgroup>
      <Readout/>
      <Toolbar/>
    </div>
    if controls.shows_help { <Help on.close={controls.run(:help)}/> }
    if controls.shows_herbarium { <Herbarium on.close={controls.close_herbarium()}/> }
    <dialog.ConfirmDialog/>
    <toasts.ToastList/>
    <tooltips.Tooltips/>
  </main>
}
