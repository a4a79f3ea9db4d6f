// What the veins are taken to be: a rock for some, and for others a rock that they aren't.
import ./survey { History }
import ./weather { Rock }

// The rock that each vein is taken to be, if any.
pub type Labels = List<Rock?>

// The rock that each vein is taken not to be, if any. The veins past the list's end have no cross.
pub type Crosses = List<Rock?>

// Neither field has a default, so that nothing leaves out the crosses without saying so.
pub data Markings { labels: Labels, crosses: Crosses }

pub fn Markings.without_crosses(take labels: Labels) -> Markings {
  claim result.labels == labels and result.crosses.is_empty()

  Markings { labels, crosses: [] }
}

// A vein's cross, even if a label hides it.
pub fn Markings.cross_on(self, vein: Int) -> Rock? { @crosses.get(vein) else none }

pub spec fn agrees(history: History, labels: [Rock?]) -> Bool {
  history.rocks.size == labels.size
    and every vein in 0..labels.size { labels[vein] is none or labels[vein] == history.rocks[vein] }
}

// Whether the history has every rock that's labeled, and none that's crossed out.
pub spec fn Markings.are_true_of(self, history: History) -> Bool {
  agrees(history, @labels) and every vein, rock in history.rocks { @cross_on(vein) != rock }
}
