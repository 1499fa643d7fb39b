// The button that copies a chart's link.
import browser
import icons { Icon }
import widgets/toasts
import ./address
import ./generator { Recipe }

pub view CopyLink(recipe: Recipe) {
  var is_refused = false
  live link = address.link_to(recipe)

  fn copy_link() {
    @is_refused = not await Clipboard.write(@link)
    if not @is_refused { toasts.show("Link copied", kind: :success) }
  }

  <button type="button" class="ghost small" on.click={await copy_link()}>
    <Icon name={icons.link}/>"Copy link"
  </button>
  if @is_refused {
    <p class="by-hand" role="status">
      "This browser wouldn't copy the link, so copy it by hand: "
      <code on.mount={select(element)}>{@link}</code>
    </p>
  }
}

// With the link selected, it can be copied from a keyboard too.
fn select(element: HTMLElement) {
  if document.get_selection() is some(selection) { selection.select_all_children(element) }
}
