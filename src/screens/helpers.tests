// The steps and questions that several screens' tests share. A helper that only calls the server is
// beside the module that it calls, as `write` is in ../messages.tests.
//
// A timeline needs real layout, so a test that opens one runs in Chromium, which takes longer.
import test_tabs { BrowserTab, TabStorageArea, css, open_blank_tab }
import server/scenarios { TestClient, becomes_true, wait }
import ../account { joined_as, sign_in_by_form, signed_in }

pub fn everyone() -> (TestClient, TestClient, TestClient, TestClient) {
  (joined_as("ann", "Ann"), joined_as("bo", "Bo"), joined_as("cy", "Cy"), joined_as("di", "Di"))
}

// Signs Ann in on a phone of her own, at this conversation.
pub fn open_phone(id: Str) -> BrowserTab {
  tab = open_blank_tab(browser: "phone")
  tab.add_touch_screen()
  tab.resize(360, 740)
  tab.visit("/c/{id}")
  sign_in_by_form(tab, "ann", "a-password")
  tab
}

// Opens a conversation from its row in the list.
pub fn open_row(tab: BrowserTab, title: Str) { tab.click(css(".summary strong", text: title)) }

pub fn say(tab: BrowserTab, text: Str) {
  tab.type("Message", text)
  tab.press_in("Message", "enter")
}

// Chooses from the menu of the message that has these words. This first lets the others' changes
// arrive, since the page ignores a click on what has just moved.
pub fn choose(tab: BrowserTab, words: Str, item: Str) {
  wait(2s)
  tab.click("Change {words}")
  tab.click(item)
}

// Ends this person's other sessions, and waits for their tabs to find out.
pub fn change_password_elsewhere(name: Str) {
  _ = signed_in(name).post_call(Server.account.change_password("a-password", "another-password"))
  wait(5s)
}

pub fn is_in_view(tab: BrowserTab, text: Str) -> Bool {
  becomes_true(
    2s,
    () => tab.bounding_box(css(".words", text: text)).overlaps(tab.bounding_box(css(".timeline"))),
  )
}

// The lines of the history that aren't messages.
pub fn notices_in(tab: BrowserTab) -> List<Text> { tab.texts(css(".notice span")) }

pub fn is_stored(tab: BrowserTab, words: Str) -> Bool {
  TabStorageArea.all.any(
    area => tab.stored_keys(area)
      .any(key => tab.stored(area, key) is some(value) and value.contains(words))
  )
}

// What's in the field, and the words of what's being quoted.
pub fn draft_in(tab: BrowserTab) -> (Text, List<Text>) {
  (tab.value("Message"), tab.texts(css(".quote-preview .quoted-words")))
}

// What "People" lists: its headings, the names and the badges.
pub fn roster(tab: BrowserTab) -> List<Text> {
  tab.texts(css(".roster :is(h3, .person-name, .badge)"))
}
