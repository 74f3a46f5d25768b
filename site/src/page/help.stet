// How to read the bed.
import page
import widgets/shortcuts
import ./double_press
import ./toolbar

pub view Help(on.close) {
  // Notices lie over any dialog, so where there's no room beside them, the help goes below.
  var notices_height = 0.0
  task measure_notices {
    await page.watch_rect(".toasts", box => @notices_height = box?.height else 0.0)
  }

  <double_press.Dialog
    class="help"
    style.--notices-height="{@notices_height}px"
    aria-label="How to read the bed"
    on.close={on.close()}
  >
    // A dialog scrolls to whatever starts with the focus, which would otherwise be Close.
    <h2 tabindex="-1" autofocus>"How to read the bed"</h2>
    <p>
      "A plant needs "
      <b class="tint-water">"water"</b> ", "
      <b class="tint-nitrogen">"nitrogen"</b>
      " and " <b class="tint-phosphorus">"phosphorus"</b>
      ", and earns sugar from whichever is scarcest. Bury what its tag asks for near its roots, "
      "and watch it change its mind."
    </p>
    <p>
      "Tips that have lately found what it lacks get the most sugar, and they spark as they spend "
      "it. A living root takes the color of what it carries. An abandoned one darkens in place."
    </p>
    <p>
      "When a plant dies or is pulled up, it gets a sheet in the herbarium, where you can replay "
      "its life and lay it beside another."
    </p>
    <p>
      "With a keyboard, Tab to the bed. The arrows move a ring, and Enter presses there, or drags "
      "while it's held. + and - zoom."
    </p>
    <shortcuts.Sheet commands={toolbar.commands}/>
    <footer><button class="primary" on.click={on.close()}>"Close"</button></footer>
  </double_press.Dialog>
}
