// Copying the link to a puzzle, and following one.
import browser
import icons { Icon }
import router
import widgets/toasts
import ./replacing
import ./rules/link { Link }
import ./session

// The clipboard is behind a port so that a test can have it refuse.
pub port Copier {
  write(text: Str) within forever -> copied | refused
}

pub data BrowserCopier {}

pub BrowserCopier is Copier {
  fn write(self, text: Str) -> Copier.write {
    if await Clipboard.write(text) { :copied } else { :refused }
  }
}

pub view CopyLink() {
  var refused: Link? = none
  live current: Link? = Link.to(session.face, session.progress.seed)

  fn copy_link() {
    wanted = @current else return
    is_copied = await Copier.write(address_of(wanted)) is :copied
    @refused = if is_copied { none } else { wanted }
    if is_copied { toasts.show("Copied", kind: :success, duration: 3s) }
  }

  <button disabled={@current is none} on.click={await copy_link()}>
    <Icon name={icons.link}/>"Copy link"
  </button>
  if @refused is some(shown) and shown == @current {
    <p class="uncopied" role="status">
      "This browser wouldn't copy it. Here's the link: "
      <code>{address_of(shown)}</code>
    </p>
  }
}

fn address_of(puzzle: Link) -> Text { puzzle.text(window.origin + router.url) }

// Afterward the address is the page's plain one, so that a reload shows what was last played.
pub fn follow_link() {
  match link.read(router.url) {
    :no_link => return
    :bad_link => {
      // A hidden tab gets no frames, so the notice can't run out unseen in a tab that opens behind.
      _ = await Window.next_frame()
      toasts.show("That link isn't a puzzle.", kind: :warning, duration: 10s)
    }
    :link(given) => await open_link(given)
  }

  router.replace(Href.on_this_site(link.plain(router.url)) else "/")
}

// The face is shown first, so that the player can see any work that the link would erase. If it has
// the link's puzzle already, that work is kept.
fn open_link(link: Link) {
  session.show_face(link.face)

  // This comes round again only if another tab has changed the face, and then asks afresh.
  while session.seed != link.number {
    if await replacing.begin_again(:linked(link.number)) is :declined {
      return session.show_last_played()
    }
  }

  session.mark_last_played(link.face)
}
