// A dialog with a title and a button to close it.
import icons { Icon }
import widgets/dialog

// With `is_fitted`, it has one child, which is given only the height that the window can spare.
pub view Sheet(title: Str, is_fitted: Bool = false, children: view(), on.close) {
  <dialog.Dialog class="sheet" class.fitted={is_fitted} aria-label={title} on.close={on.close()}>
    <div class="contents">
      <header>
        <h2>{title}</h2>
        <button class="ghost icon" aria-label="Close" on.click={on.close()}>
          <Icon name={icons.x}/>
        </button>
      </header>
      children()
    </div>
  </dialog.Dialog>
}
