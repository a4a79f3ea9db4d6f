// Where the saves are kept. A browser has no lock on its storage, so two tabs that write one key
// together can undo each other. That's why each face has a key of its own.
//
// The six faces have to be spelled out. A slot is a helper, which needs a `live` line to itself,
// and can't be put in a list or returned, so `of` and `change` each pick one by a `match`. And Stet
// only checks that a key is still read (see saved/) if the call gives it as a literal.
import storage
import ./rules/faces { Face }
import ./saving { FaceSave, OldSave }

pub helper slots(on.outside_change) {
  // This stands in for each slot until that's first saved. It's never written or copied out, since
  // a tab that did so could undo what another had just saved.
  live older = storage.slot("stone-face", OldSave {}, on.outside_change: on.outside_change())

  live last = storage.slot("stone-face/last-played", @older.value.last_face)

  live child = storage.slot(
    "stone-face/child",
    @older.value.of(:child),
    on.outside_change: on.outside_change(),
  )

  live shepherd = storage.slot(
    "stone-face/shepherd",
    @older.value.of(:shepherd),
    on.outside_change: on.outside_change(),
  )

  live queen = storage.slot(
    "stone-face/queen",
    @older.value.of(:queen),
    on.outside_change: on.outside_change(),
  )

  live hermit = storage.slot(
    "stone-face/hermit",
    @older.value.of(:hermit),
    on.outside_change: on.outside_change(),
  )

  live wolf =
    storage.slot("stone-face/wolf", @older.value.of(:wolf), on.outside_change: on.outside_change())

  live giant = storage.slot(
    "stone-face/giant",
    @older.value.of(:giant),
    on.outside_change: on.outside_change(),
  )

  pub live last_played: Face = @last.value

  pub fn set_last_played(face: Face) { @last.set(face) }

  // A tab that the browser has frozen doesn't hear what the others play.
  pub fn recall_last_played() { @last.read_again() }

  pub fn of(face: Face) -> FaceSave {
    match face {
      :child => @child.value
      :shepherd => @shepherd.value
      :queen => @queen.value
      :hermit => @hermit.value
      :wolf => @wolf.value
      :giant => @giant.value
    }
  }

  // Changes a face's newest save, even if this tab hasn't heard of that yet.
  pub fn change<R: Owned>(face: Face, make_change: pure fn(edit FaceSave) -> R) -> R {
    match face {
      :child => @child.change(make_change)
      :shepherd => @shepherd.change(make_change)
      :queen => @queen.change(make_change)
      :hermit => @hermit.change(make_change)
      :wolf => @wolf.change(make_change)
      :giant => @giant.change(make_change)
    }
  }
}
