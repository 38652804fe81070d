import test_tabs { wait }
import ./app { open_town }

test "no key does anything more while it's held" with test_tabs {
  set_time_limit(15m)
  command = each(commands)
  tab = open_town()
  wait(1s)

  // The world stands still, so only the key can change the page.
  if command.id != :pause { tab.click("Pause") }
  tab.key_down(command.keys)
  wait(250ms)
  pressed = tab.screen()
  for _ in 0..3 {
    tab.key_repeat(command.keys)
    wait(250ms)
    expect tab.screen() == pressed
  }
}
