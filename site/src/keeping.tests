// Nothing that a crew has typed or saved is lost without a word.
import test_tabs { css, role, wait }

import ./helpers { open_page, paste_log, temperatures }

with test_tabs

const log = "t,A,B\n0,1,2\n5,3,4"

test "a tab that has saved a log follows the lines that another tab adds to it" {
  (first, second) = (open_page(), open_page())
  paste_log(first, log)
  first.click("Pause")
  wait(400ms)
  second.click("Edit your log")
  second.type("Readings", "{log}\n9,7,8")
  second.click("Light the kiln")
  wait(400ms)
  first.click("Edit your log")
  expect first.value("Readings") == "{log}\n9,7,8"
}

test "the browser asks before it leaves a half-typed log, or one that it couldn't save" {
  tab = open_page()
  tab.set_storage_full(true)
  tab.click("Paste your log")
  tab.paste("Readings", log)
  tab.click(each("Close", "Light the kiln"))
  tab.reload()
  expect tab.browser_messages() == ["Leave site?"]
}

test "a file replaces a half-typed log only if the crew agrees" {
  agrees = each(false, true)
  tab = open_page()
  tab.set_allowed(:dialogs, agrees)
  tab.add_file("wood.txt", "text/plain", "Pine".bytes)
  tab.click("Paste your log")
  tab.paste("Readings", log)
  tab.drop_files(css("form"), ["wood.txt"])
  wait(200ms)
  expect tab.value("Readings") == if agrees { "Pine" } else { log }
}

test "a saved log that's no longer accepted doesn't seem to have gone" {
  tab = open_page()
  expect tab.count(css(".unread-log")) == 0
  tab.store(:local, "log", `{"text":"t;A;B\n0;980;2\n5;1.250;4","scale":"celsius"}`)
  tab.reload()
  expect tab.count(css(".unread-log")) == 1
  tab.click("Edit your log")
  tab.click("Light the kiln")
  expect tab.texts(css(".problems p"))[0].starts_with("Line 3: Is “1.250” 1250?")
}
