import browser
import icons { Icon }
import widgets/toasts
import ../rules/invitation
import ../rules/roster { ClassId }

action copy_link(id: ClassId) {
  skip if running

  link = "{window.location.origin}{window.location.pathname}?class={invitation.code_for(id)}"
  if await Clipboard.write(link) {
    toasts.show("Link copied. Whoever opens it gets this same class.", kind: :success)
  } else {
    toasts.show("Send your friend this link: {link}", duration: 0s)
  }
}

pub view ShareButton(id: ClassId) {
  <button class="raised" on.click={copy_link(id)}>
    <Icon name={icons.link}/>"Challenge a friend"
  </button>
}
