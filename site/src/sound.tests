import test_tabs { open_tab, wait }
import ./helpers { is_pressed }

expect noise_of(:pushed_over(2, :aim)) == :clack and noise_of(:thought(:pushed)) == :whir

test "the machine works with its sound on" with test_tabs {
  tab = open_tab("/")
  tab.click("Switch 5")
  wait(7s)
  expect is_pressed(tab, "Sound") and not tab.is_checked("Switch 5")
}

test "a muted machine stays muted after a reload" with test_tabs {
  tab = open_tab("/")
  tab.click("Sound")
  tab.reload()
  expect not is_pressed(tab, "Sound")
}
