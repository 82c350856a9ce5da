import test_tabs { BrowserTab, wait }
import ./helpers { open_valley, text_of }

with test_tabs

// What the page says as the days go by, once `key` is down, and after each `again`.
fn words_after(key: Str, again: fn(BrowserTab)) -> List<Text> {
  tab = open_valley(seed: 11)
  tab.click("Gruff")
  tab.click("Trot")
  tab.key_down(key)
  var said = List<Text>()
  for _ in 0..2 {
    wait(250ms)
    again(tab)
    said.push(text_of(tab, ".date, .tray button, aside"))
  }

  tab.close()
  said
}

test "a key that's held counts as one press, unless it adds rain or clover" {
  set_time_limit(120s)
  command = commands[each(0..commands.size)]
  held = words_after(command.keys, tab => tab.key_repeat(command.keys))
  pressed = words_after(command.keys, tab => {
    if command.id is :rain(_) | :clover(_) {
      tab.key_up(command.keys)
      tab.key_down(command.keys)
    }
  })

  expect held == pressed
}
