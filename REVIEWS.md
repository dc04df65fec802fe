# Reviews

## 2027-01-08, at cfa8edd

Three small bugs, all on the page. I found no way to see a missed message, to get a wrong receipt or count, to move a read position back, or to lose a saved message.

### What I tried
- **The built server:** 3,000 random steps by four people, with kills, against a model of my own for refusals, wordings, quotations, replies, receipts and unread counts. A stranger, an admin, a disabled account, and one call sent eight times at once. Extreme positions, odd text and addresses, searches of 5,000 of the longest messages (0.3 s at worst), and a full server, which was also restarted.
- **The page, in Chromium,** at a desktop's size and a phone's: following replies, quotations, corrections and searches, near and far. Markup in messages, an input method, and the people picker's proved rule. Slow and lost connections, a restart while sending, and being removed or signed out with a dialog open.
- **Side channels:** the open tab of someone who is out gets no traffic while the others write. The size of a first screen doesn't show whether a stranger's guess at a message is right.

### Bugs, worst first

**1. "Add back" and "Take back" do nothing, and say nothing, while an earlier one is being saved.**
- Input: Bo and Cy have left Ann's conversation, and her calls take 2 seconds. In "People" she presses "Add back" for Bo, and a second later for Cy.
- Right: both are added, or she's told that Cy wasn't. These are different people, so it's no double press, and Cy can never see what's sent while she's still out.
- Seen: only Bo is added, with no error. Cy stays under "No longer in it".
- Likewise, with calls that take 3 seconds, Ann takes back "one" and confirms, and then chooses "Take back" on "two". NOTES.md says that this asks first. The menu closes, no question ever comes, and Bo can still read "two".

**2. A correction from an old screen is dropped if it has the words that the screen had.**
- Input: Ann writes "We leave at 6", and opens "Correct". From another device she corrects it to "We leave at 7". In the open dialog she types "We leave at 6", and presses "Save".
- Right: the message says "We leave at 6" again. NOTES.md says that a correction from an old screen goes on top of any that it hadn't seen, and that only words that are the same as the *newest* do nothing.
- Seen: the dialog closes as if it had saved, with no notice. Everyone still has "We leave at 7".

**3. The people picker can't find a contact by an address that has a capital.**
- Input: Sam joined as Lee@example.com, and Leena as leena@example.com. Ann has talked with both. In "New conversation" she types "Lee" under "People".
- Right: Sam is offered too. The field takes a "Name or email address", and "max" does offer Pat, who joined as max@example.com.
- Seen: only Leena is offered, and Enter picks her. "lee" does the same. The whole address offers nobody, though Enter still takes it as it was typed.

### For the owner to decide
I saw each of these. README.md or NOTES.md names or allows them, but they could hurt someone.
- **New messages take away what you're reading.** Ann has 50 unread, and goes to the first. Bo sends 10 more. Her view moves by itself from messages 1–9 to 11–19, and 1–10 are now behind "Show earlier messages". "Mark as read" covers them all the same.
- **Two replies that fail become one, under the first's quotation.** Offline, Ann answers "Sell the car?" with "No" and "Pizza?" with "Yes". Her field then has "No" and "Yes" on two lines, and quotes just "Sell the car?".
- **One person can pass for another.** "Bo" or "You" with a zero-width space after it, and "Bo" with a Cyrillic "о", get no address beside them. Someone named "Sam (lee@example.com)" is shown just as Lee is. The address in "People" may not settle it, since lee@exаmple.com, with a Cyrillic "а", can join too and is shown in those letters.
- **A member's script can count what they missed.** After 24,000 quick messages, positions were 11 seconds ahead of the clock. The host left and rejoined, and the two positions gave just the 7 messages that she'd missed. NOTES.md accepts this leak, but note that she needed nobody's help.
- **A few accounts can stop everyone writing.** On a server with 64 MB, two did so with 2,100 messages. Nobody could then mark anything read either. Leaving, blocking and taking back still worked, even for someone with 1,100 changes that day, whom NOTES.md expects to be refused.
- **Words that were taken back can be seen again.** They stayed in the store's file until a restart, and restoring an earlier copy of the data showed them to their readers. Offline, Back showed them in a tab that had been online when they were taken back.
- **Leaving the page during "Sending" loses the words.** The next page says that the change wasn't saved.
- **A disabled account holds up "Read by all"** for every later message, until it's removed from the conversation. The receipt doesn't say why.
