// The button that removes a row of a form, after asking.
import icons { Icon }
import widgets/dialog

pub view RemoveButton(name: Str, on.remove) {
  <button
    class="ghost icon"
    aria-label="Remove {name}"
    on.click={
      if await dialog.confirm("Remove {name}?", accept: "Remove", is_destructive: true) {
        await on.remove()
      }
    }
  >
    <Icon name={icons.x}/>
  </button>
}
