// The buttons that act on all that's typed.
import icons { Icon }
import widgets/menus
import ../examples
import ../session

pub view Toolbar() {
  fn clear() {
    session.clear()
    Window.focus("site")
  }

  <div class="row">
    <menus.Menu class="small">
      view label() { "Examples" <Icon name={icons.chevron_down}/> }
      for example in examples.all key example.title {
        <menus.MenuItem on.click={session.open_example(example)}>{example.title}</menus.MenuItem>
      }
    </menus.Menu>
    <button class="small ghost" disabled={session.is_clear} on.click={clear()}>
      <Icon name={icons.eraser}/>"Clear"
    </button>
    <button class="small ghost" disabled={session.is_clear} on.click={await session.copy_link()}>
      <Icon name={icons.link}/>"Copy link"
    </button>
  </div>
}
