import test_tabs { css, open_tab, wait }

test "how a visitor leaves goes by their sympathy, unless they were ever hurt" {
  expect parting_of([:touched, :touched, :touched, :touched, :close]) == :touched
  expect parting_of([:touched, :touched, :touched, :close]) == :close
  expect parting_of([:touched, :puzzled]) == :close
  expect parting_of([:close, :puzzled]) == :puzzled
  expect parting_of(List.filled(99, Verdict.touched) + [:hurt]) == :hurt
}

test "a finished story leads to the next visitor, and the last to the next day" with test_tabs {
  tab = open_tab("/")
  tab.click("Skip to the end")
  expect tab.is_visible("Noor leaves, and won't be back.")
  tab.click("Next: Bea")
  wait(3s)
  expect tab.texts(css(".sentence")) == ["What a lot of eyebrows you have."]

  tab.click("Skip to the end")
  tab.click("Next: Lev")
  tab.click("Skip to the end")
  tab.click("On to Tuesday")
  expect tab.has_text(css(".brief"), "Tuesday: The bus stop.")
  expect tab.texts(css(".standing")) == ["waiting", "waiting", "waiting"]
  expect tab.count(css(".moment")) == 0 and tab.is_visible("Play")
}
