// Tabs that save at the same moment. Each plays in a browser of its own, so that it can't see what
// the others write, and then all their writes land in every one.
import test_tabs { BrowserTab, wait }
import ./player { click_block, go_to_face, open_game, puzzle_named, tally }

with test_tabs

data Write { key: Text, text: Text? }

fn contents(tab: BrowserTab) -> List<Write> {
  tab.stored_keys(:local).map(key => Write { key, text: tab.stored(:local, key) })
}

fn land(tab: BrowserTab, writes: [Write]) {
  for write in writes { tab.store(:local, write.key, write.text) }
  wait(100ms)
}

test "links that are opened together each open their own puzzle" {
  set_time_limit(120s)
  tabs = ["wolf&puzzle=41", "queen&puzzle=7", "giant&puzzle=3"].map(
    query => open_game(address: "/?face={query}", browser: query)
  )
  writes = tabs.flat_map(tab => contents(tab))
  for tab in tabs { land(tab, writes) }
  names: List<Text> = ["The Wolf, no. 41", "The Queen, no. 7", "The Giant, no. 3"]
  expect tabs.map(tab => puzzle_named(tab)) == names

  later = open_game(browser: "wolf&puzzle=41")
  for name in names {
    go_to_face(later, name.cut(',').0)
    expect puzzle_named(later) == name
  }
}

test "a label outlasts a link to another face that opens behind it" {
  set_time_limit(120s)
  tab = open_game()
  click_block(tab, "C3")
  tab.press("h")
  land(tab, contents(open_game(address: "/?face=giant&puzzle=3", browser: "behind")))
  expect tally(tab) == "1 of 11 veins labeled"
  go_to_face(tab, "The Giant")
  expect puzzle_named(tab) == "The Giant, no. 3"
}
