// Steps and readings that the page tests share.
import test_tabs { BrowserTab, css }
import ./rules/leaf { Pose }

// Poses every leaf with the sliders. The lowest has to be selected, and is again afterward.
pub fn arrange(tab: BrowserTab, poses: [Pose]) {
  for pose in poses {
    tab.type("Turn", "{pose.turn}")
    tab.type("Tilt", "{pose.tilt}")
    tab.click("Next leaf up")
  }
}

// The selected leaf, its turn and its tilt.
pub fn readings(tab: BrowserTab) -> List<Text> { tab.texts(css(".leaf-controls h3, .reading")) }

// The outline that's drawn for a leaf, counting from 1.
pub fn blade(tab: BrowserTab, leaf: Int) -> Text {
  tab.attribute(css("[data-leaf='{leaf}'] .blade"), "d") else panic("the leaf isn't drawn")
}
