// What's kept in the browser between visits. A puzzle is remade from its face and its seed, so a
// change to how puzzles are made needs a new key for the slot, or old labels would land on new
// veins. It would also change what the links that have been sent open.
import json { Json }
import ./rules/attempt { Trial, Work }
import ./rules/estimate { Crosses, Labels }
import ./rules/faces { Face }

// `hinted` lists veins, so that reading the same hint again isn't counted twice.
pub data Progress {
  seed: Int,
  labels: Labels = [],
  crosses: Crosses = [],
  trial: Trial? = none,
  hinted: List<Int> = [],
  checks: u32 = 0,
}

// `progress` goes by the name of a face.
pub data Saved {
  last_face: Face = :child,
  progress: Map<Text, Progress> = Map(),
  solved: List<Face> = [],
}

pub Progress is Json
pub Saved is Json

pub fn Progress.work(self) -> Work { Work { labels: @labels, crosses: @crosses, trial: @trial } }

pub fn Progress.with_work(self, work: Work) -> Progress {
  claim result.work() == work

  Progress { ..self, labels: work.labels, crosses: work.crosses, trial: work.trial }
}

pub fn Saved.progress_on(self, face: Face) -> Progress {
  @progress.get(face.name) else Progress { seed: face.first_seed }
}

// Saves the `next` progress in place of what a tab has `seen`. Returns false if that's no longer
// what's saved, since another tab's work would be lost.
pub fn Saved.replace(edit self, face: Face, seen: Progress, next: Progress) -> Bool {
  claim result == (old @progress_on(face) == seen)
  claim if result { @progress_on(face) == next } else { identical(self, old self) }
  claim every other: Face {
    other == face or @progress_on(other) == old @progress_on(other)
  }

  if @progress_on(face) != seen { return false }
  @progress[face.name] = next
  true
}

pub table Standing | title: Str {
  untouched        | "Not begun"
  begun            | "Begun"
  solved           | "Solved"
}

// A face that has once been solved stays so, whatever is played on it later.
pub fn Saved.standing(self, face: Face) -> Standing {
  if @solved.has(face) { return :solved }
  progress = @progress_on(face)
  if progress.labels.is_empty() and progress.crosses.is_empty() { :untouched } else { :begun }
}
