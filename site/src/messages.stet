// The messages that come and go over the page.
import widgets/toasts
import ./saved
import ./shelves
import ./sound

pub view Messages() { <toasts.ToastList class="messages"/> }

// The slots would each give this notice themselves, but it has to speak for the shelves too.
task warn_while_unsaved {
  run while saved.has_failed or shelves.has_failed or sound.has_failed_to_save

  _ = await toasts.show_with_button(
    "Your changes couldn't be saved on this device.",
    "Dismiss",
    kind: :error,
    duration: 0s,
  )
}
