# Reviews

These have since been mended: the second review's bug 1 and its gap about the picker, and the first review's bugs 1 and 2 and its gap about new messages. The rest are open.

## 2027-01-08, second review, at 48f0adc

Three more small bugs, all on the page, and none on the server. I looked where the review below didn't. The code hasn't changed since, so its three bugs are still open.

### What I tried
- **Accounts:** joining with a wrong code, a taken address, an invited one and a reload. Invitations, staff against admins, another site's requests, and mail through a relay that's busy or refuses an address.
- **The data folder:** cut short, damaged, missing, reached through a link, and opened by a second server. It worked through the link, and was otherwise refused, but for a file cut short after a kill, which opened with a warning. I didn't try a release or out/backup.
- **The page, in Chromium:** drafts and failed messages with Back, Forward and a session that ends. Paging through 420 lines, odd addresses, eight tabs, two renames at once, writing while a removal is on its way, typing before the script has come, and pasted lists of people. Small screens, four time zones, odd names, right-to-left text, and searches in other alphabets.
- **What's left behind:** the server's log had no words of a message or a search. After a sign-out, neither Back nor the browser's files had a message or a draft.

### Bugs, worst first

**1. Unsent words come back after their session has ended.**
- Input: Ann types "my secret" in one conversation, and opens another from her list. Her password is changed on another device. She signs in again in the dialog, and opens the first conversation.
- Right: the words are gone. NOTES.md says that drafts go with the session, and "don't come back if the same person signs in again, and nor does a message that was refused for that reason".
- Seen: her field is empty, but a notice says "This page has changed, and your text may not have been saved. You had typed: “my secret”". It's the same by Back, and if her account was disabled and enabled again. The words do go if she never left that conversation, or if someone else signs in.
- Likewise, with calls that take 2 seconds, she sends two messages, and her session ends while they say "Sending". Once she signs in again, that notice quotes both.

**2. A correction in the list doesn't lead to its message, if that's among the last 50 lines.**
- Input: Bo writes "We leave at 6" and 40 other messages, and corrects the first to "We leave at 7". From the first screen, Ann presses the row that says "Bo corrected a message: We leave at 7".
- Right: the corrected message is in view. NOTES.md says that a correction's line leads to the message in both the history and the list.
- Seen: the conversation opens at its end, with only the last 10 or so messages in view, on a desktop and on a phone. It fails with 15 other messages too. It works with 60, or if the conversation is open already.

**3. A line that ends in Hebrew or Arabic is mixed up with its time.**
- Input: Ann adds someone named "שרה" or "أحمد" at 4:18 PM.
- Right: from the left, the line has "You added", the name and "4:18 PM", as it does for any other name.
- Seen: it has "You added", "4:18", the name with no space before it, and "PM".
- Likewise, a message is corrected to "נתראה ליד Aroma היום". Its bubble is right, but its correction's line has the words in another order, with "4:18" among them.

### For the owner to decide
I saw each of these. No rule forbids them, but they could hurt someone.
- **The picker forgets a friend who has left, and offers a stranger, even a blocked one.** Ann and Bo talk in Cy's conversation, and Bo leaves. A stranger joins as "Bo" and starts a conversation with Ann, who blocks him. In "New conversation" she types "Bo" and presses "Start", picking nobody. The stranger is put in it, and reads what she writes. The suggestion had his address, but the conversation says only "With Bo".
- **Back or a reload skips what you were reading.** Ann has 150 unread, and goes to the first. She opens another screen and presses Back, and is now at messages 141–150. Writing "hi" then marks all 150 read.
- **A notice can keep your own words after you take them back.** Ann's "PIN 4711" is refused while she's in another conversation, and a notice quotes it. She sends it again and takes it back, and the notice stays until it's dismissed. Leaving a half-made correction by Back, and going Forward once the message is taken back, quotes its words too. Nobody else sees these.
- **A name can scramble other people's receipts.** Someone can join as "Mo" with a right-to-left override (U+202E) after it. Whatever follows that name in a receipt is then drawn backward, as "oB dna uoy yb tey toN".

## 2027-01-08, at cfa8edd

Three small bugs, all on the page. I found no way to see a missed message, to get a wrong receipt or count, to move a read position back, or to lose a saved message.

### What I tried
- **The built server:** 3,000 random steps by four people, with kills, against a model of my own for refusals, wordings, quotations, replies, receipts and unread counts. A stranger, an admin, a disabled account, and one call sent eight times at once. Extreme positions, odd text and addresses, searches of 5,000 of the longest messages (0.3 s at worst), and a full server, which was also restarted.
- **The page, in Chromium,** at a desktop's size and a phone's: following replies, quotations, corrections and searches, near and far. Markup in messages, an input method, and the people picker's proved rule. Slow and lost connections, a restart while sending, and being removed or signed out with a dialog open.
- **Side channels:** the open tab of someone who is out gets no traffic while the others write. The size of a first screen doesn't show whether a stranger's guess at a message is right.

### Bugs, worst first

**1. "Add back" and "Take back" do nothing, and say nothing, while an earlier one is being saved.**
- Input: Bo and Cy have left Ann's conversation, and her calls take 2 seconds. In "People" she presses "Add back" for Bo, and a second later for Cy.
- Right: both are added, or she's told that Cy wasn't. These are different people, so it's no double press, and Cy can never see what's sent while she's still out.
- Seen: only Bo is added, with no error. Cy stays under "No longer in it".
- Likewise, with calls that take 3 seconds, Ann takes back "one" and confirms, and then chooses "Take back" on "two". NOTES.md says that this asks first. The menu closes, no question ever comes, and Bo can still read "two".

**2. A correction from an old screen is dropped if it has the words that the screen had.**
- Input: Ann writes "We leave at 6", and opens "Correct". From another device she corrects it to "We leave at 7". In the open dialog she types "We leave at 6", and presses "Save".
- Right: the message says "We leave at 6" again. NOTES.md says that a correction from an old screen goes on top of any that it hadn't seen, and that only words that are the same as the *newest* do nothing.
- Seen: the dialog closes as if it had saved, with no notice. Everyone still has "We leave at 7".

**3. The people picker can't find a contact by an address that has a capital.**
- Input: Sam joined as Lee@example.com, and Leena as leena@example.com. Ann has talked with both. In "New conversation" she types "Lee" under "People".
- Right: Sam is offered too. The field takes a "Name or email address", and "max" does offer Pat, who joined as max@example.com.
- Seen: only Leena is offered, and Enter picks her. "lee" does the same. The whole address offers nobody, though Enter still takes it as it was typed.

### For the owner to decide
I saw each of these. README.md or NOTES.md names or allows them, but they could hurt someone.
- **New messages take away what you're reading.** Ann has 50 unread, and goes to the first. Bo sends 10 more. Her view moves by itself from messages 1–9 to 11–19, and 1–10 are now behind "Show earlier messages". "Mark as read" covers them all the same.
- **Two replies that fail become one, under the first's quotation.** Offline, Ann answers "Sell the car?" with "No" and "Pizza?" with "Yes". Her field then has "No" and "Yes" on two lines, and quotes just "Sell the car?".
- **One person can pass for another.** "Bo" or "You" with a zero-width space after it, and "Bo" with a Cyrillic "о", get no address beside them. Someone named "Sam (lee@example.com)" is shown just as Lee is. The address in "People" may not settle it, since lee@exаmple.com, with a Cyrillic "а", can join too and is shown in those letters.
- **A member's script can count what they missed.** After 24,000 quick messages, positions were 11 seconds ahead of the clock. The host left and rejoined, and the two positions gave just the 7 messages that she'd missed. NOTES.md accepts this leak, but note that she needed nobody's help.
- **A few accounts can stop everyone writing.** On a server with 64 MB, two did so with 2,100 messages. Nobody could then mark anything read either. Leaving, blocking and taking back still worked, even for someone with 1,100 changes that day, whom NOTES.md expects to be refused.
- **Words that were taken back can be seen again.** They stayed in the store's file until a restart, and restoring an earlier copy of the data showed them to their readers. Offline, Back showed them in a tab that had been online when they were taken back.
- **Leaving the page during "Sending" loses the words.** The next page says that the change wasn't saved.
- **A disabled account holds up "Read by all"** for every later message, until it's removed from the conversation. The receipt doesn't say why.
