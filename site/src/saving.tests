// What's kept from one visit to the next.
import test_tabs { open_tab }

with test_tabs

// A test can't kill its browser, but :unsent is the one area that Stet restores after a crash.
test "a code is saved where it outlasts a crash" {
  tab = open_tab("/")
  for step in ["Codebook", "Add Balanced"] { tab.click(step) }
  expect tab.stored_keys(:unsent)
    .any(name => (tab.stored(:unsent, name) else "").contains("balanced"))
}
