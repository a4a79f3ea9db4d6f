// Following a link to a puzzle.
import router
import widgets/toasts
import ./rules/link
import ./session

// Afterward the address is the page's plain one, so that a reload shows what was last played.
pub fn follow_link() {
  match link.read(router.url) {
    :no_link => return
    :bad_link => {
      // A link is often opened in a tab behind, where the notice would run out unseen.
      while not Window.is_visible() { await Window.wait_for(["visibilitychange"]) }
      toasts.show("That link isn't a puzzle.", kind: :warning, duration: 10s)
    }
    :link(given) => await session.open_link(given)
  }

  router.replace(Href.on_this_site(link.plain(router.url)) else "/")
}
