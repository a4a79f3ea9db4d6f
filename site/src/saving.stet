// What's kept in the browser between visits. A puzzle is remade from its face and its seed, so a
// change to how puzzles are made needs new keys for the slots, or old labels would land on new
// veins. It would also change what the links that have been sent open.
import json { Json }
import ./rules/attempt { Trial, Work }
import ./rules/faces { Face }
import ./rules/markings { Crosses, Labels, Markings }

// `hinted` lists veins, so that reading the same hint again isn't counted twice.
pub data Progress {
  seed: Int,
  labels: Labels = [],
  crosses: Crosses = [],
  trial: Trial? = none,
  hinted: List<Int> = [],
  checks: u32 = 0,
}

// A face that has once been solved stays so, whatever is played on it later.
pub data FaceSave { progress: Progress, was_solved: Bool = false }

// Earlier versions of the page saved every face together. `progress` goes by the name of a face.
pub data OldSave {
  last_face: Face = :child,
  progress: Map<Text, Progress> = Map(),
  solved: List<Face> = [],
}

pub Progress is Json
pub FaceSave is Json
pub OldSave is Json

pub fn Progress.work(self) -> Work {
  Work { markings: Markings { labels: @labels, crosses: @crosses }, trial: @trial }
}

pub fn Progress.with_work(self, work: Work) -> Progress {
  claim result.work() == work

  Markings { labels, crosses } = work.markings
  Progress { ..self, labels, crosses, trial: work.trial }
}

// Any move saves an entry for every vein, and only beginning again empties the lists. So unlike
// `Attempt.is_marked_now`, this stays true once the last label is taken off.
fn Progress.was_ever_marked(self) -> Bool { not @labels.is_empty() or not @crosses.is_empty() }

pub fn OldSave.of(self, face: Face) -> FaceSave {
  FaceSave {
    progress: @progress.get(face.name) else Progress { seed: face.first_seed },
    was_solved: @solved.has(face),
  }
}

// Saves the `next` progress in place of what a tab has `seen`. Returns false if that's no longer
// what's saved, since another tab's work would be lost.
pub fn FaceSave.replace(edit self, seen: Progress, next: Progress) -> Bool {
  claim result == (old @progress == seen)
  claim if result { @progress == next } else { identical(self, old self) }
  claim @was_solved == old @was_solved

  if @progress != seen { return false }
  @progress = next
  true
}

pub table Standing | title: Str {
  untouched        | "Not begun"
  begun            | "Begun"
  solved           | "Solved"
}

pub fn FaceSave.standing(self) -> Standing {
  if @was_solved { return :solved }
  if @progress.was_ever_marked() { :begun } else { :untouched }
}
