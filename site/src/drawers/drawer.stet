// A dialog over the room. The game waits behind it, as it was.
import icons { Icon }
import widgets/dialog

pub view Drawer(title: Str, on.close, children: view()) {
  <dialog.Dialog class="drawer" aria-label={title} on.close={on.close()}>
    <header>
      <h2>{title}</h2>
      <button class="quiet" aria-label="Close" on.click={on.close()}><Icon name={icons.x}/></button>
    </header>
    <div class="contents">children()</div>
  </dialog.Dialog>
}
