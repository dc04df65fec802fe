# Notes

## Open questions
None.

## Rules that must always hold

### Who may see and do what
| Who | Sees | Can |
|-|-|-|
| A visitor | Nothing | Join, or sign in |
| Anyone signed in | The conversations that they're in, or once were, and whom they've blocked | Start a conversation, block the host of one of theirs, and unblock them |
| Someone in a conversation | Who is in it, and all that happened while they were | Write, quote, correct or take back their own messages, mark it read, and leave |
| Its host, while in it | The same, and who used to be in it | Also add people, remove them and rename it |
| Someone who is out of it | What happened while they were in it, and who has read that | Mark that read, and take back their own messages. The host can also rejoin |
| Staff and admins | Everyone's account, and no more of any conversation than anyone else | Invite people and disable accounts |

Whatever you press to add, remove, correct or take back is done, or you're told that it wasn't.

### Messages
- Nobody sees a message that was sent while they were out of the group, or before they first joined it.
- That goes for a quotation too. They see that something was quoted, but not its words, its writer or its time.
- Nobody can quote a message that they can't see.
- Only someone who is in a conversation can write in it, and only in their own name.
- History is never rewritten: not what was said, not its order, and not who was there. The one exception is that a writer can take a message back.
- Unsent words and quotations are never stored, on the device or the server.
- A stranger can't tell that a conversation exists.
- Someone who has left or was removed keeps their history.
- A gap doesn't say how much was missed. It looks the same whether or not anything was said.
- No reply tells someone what happened while they were out, apart from who has read their own history, which of its messages were taken back, and the name and people that they find once they're in. The owner accepts the two leaks that README.md names.

### Corrections, and taking back
- Only a message's writer can correct it or take it back, and not even the host. Correcting takes being in the conversation.
- A correction goes to just those who were there for the message and are there now. Nobody else sees it, or can tell that there was one, by a line, a mark, a count, a receipt or a move in their list.
- The one exception is that a position can, rarely, hint at a correction that you missed, in the cases that README.md names. The owner accepts that.
- A quotation keeps the wording that its writer's screen had, and is hidden from anyone who didn't get that wording.
- Once a message is taken back, none of its words is ever sent to anyone again, in any of its wordings. That can't be undone.
- Those who saw a message learn that it was taken back, but not when. Someone who never saw it learns nothing.
- Taking back adds no line, and changes no read position and no list's order. Correcting marks nothing read.

### Replies
- The count under a message agrees with the list that it opens.
- Looking at replies marks nothing read.
- A reply counts, and is listed, only for those who were there for it and got the wording that it quotes. For anyone else it would give away a message or a correction that they missed, or what a hidden quotation is of. So two people can see different counts.

### People
- Only the host adds or removes other people, and the host never changes.
- A host who leaves stays the host, and can rejoin by themselves.
- Anyone can leave, and can be added again unless they've blocked the host. So everyone who is in a conversation, or ever was, has a membership of it.
- Nobody comes or goes without a line in the history, which names just those who did. A new name has a line too.
- Nobody is added or removed while the host is out.
- How a name is shown never tells someone who came or went while they were out.
- Nobody is brought into your conversation unless you picked them, pressed "Add back" for them or gave their address.
- Whom you're offered tells you nothing of who came or went while you were out, or of who has blocked you.

### Blocks
- Nobody whom you've blocked can bring you into a conversation, even from an old screen.
- Blocking and unblocking change nobody's read position, no receipt and nothing that's already in a history.
- Only you can see or change your blocks. A blocked host who gives your address is refused just as for one with no account, even if you're already in that conversation, and is told nothing else.

### Reading
- A message is read by all only when everyone who was there at its sending has read it. Leaving doesn't let anyone off, and joining later doesn't hold it up.
- On your screen, someone has read a message once they've read the newest wording that you both got. So a correction can undo "Read by all".
- Someone who is out can still mark their history read, or a message that they hadn't got to could never be read by all.
- Nobody's read position ever moves backward, whatever an old screen sends.
- Only you move your read position, and only to something that you can see. So an old screen never marks a newer message read.
- An unread count has only other people's messages and corrections that you can see, and none that was taken back.

## Other rules
- Opening a conversation doesn't mark it read. Pressing "Mark as read" marks all of it, up to that screen's last line. Writing in it does the same, but only if the screen goes back to the first unread message and is scrolled to its end. "Mark these as read", on an older page, marks only what's on that page.
- While you're scrolled away from the end, new lines leave what you're looking at in place, however many come, and your unread count keeps up. A page holds 200 lines, and the rest are behind "Show later messages". At the end, or after "Jump to latest", the view follows new lines.
- Someone who is out of a conversation sees its name and its people as they were when they left.
- Another person is shown as "Sam (lee@example.com)" if their name is "you", the reader's, or that of anyone else whom the reader has ever been with in that conversation. Capitals and spaces at the ends are ignored. That goes wherever a conversation gives a name without its address, and everyone else keeps their plain name.
- A name that imitates an address isn't refused. Someone can join as "Sam (lee@example.com)", and is then shown just as Lee is when he has a namesake. "People" has their real addresses.
- People are listed with the oldest account first, since the order in which they came would show who had left and come back.
- The list shows 50 conversations at a time, by the time of the last line that you saw in each. Its filters, its search and the count in the tab's title cover all of them.
- A conversation's "More" menu has "Leave and block" for a guest who is in it, and "Block" for one who is out, until they've blocked its host. Each asks first. Either way they end up out of that one, even if they were added back while they were being asked.
- The conversations of a host whom you've blocked are left out of your list, its filters, its search and the title's count. You stay in the others that you were in, and can open any by its link. Those with other hosts are unchanged, and you can still add the blocked person to your own.
- "Your account" lists whom you've blocked, by name and address, each with "Unblock". Blocking or unblocking twice is harmless.
- People can leave, block a host, take a message back or be removed when the server has no room for messages, while the store's reserve lasts. The exception is someone who has made 1,000 changes in a day, all of whose changes Stet refuses once memory is 70% full.
- People are found by email address, and there's no directory. So a signed-in person can learn whether an address has an account, and people who share a conversation see each other's addresses.
- A disabled account stays in its conversations. Messages wait for it to read them, and it sees them all if it's enabled again.
- Each conversation keeps its unsent words and quotation in the tab's memory, until they're sent or cleared, the tab is reloaded or closed, or the person is signed out. A message that fails goes back there. Someone who is out of it sees their words under "Not sent", and can discard them.
- A session that ends by itself counts as being signed out, so drafts and a half-made correction go when it expires, the password is changed elsewhere or the account is disabled. They don't come back if the same person signs in again, in a field or in a notice, and nor does a message that was still being sent or had failed.
- There's no outbox. If a tab is closed or reloaded while it says "Sending", the next page says that the message wasn't saved, but its words are gone.
- There's no quota, and nothing is ever deleted but the words of a message that's taken back.
- "New conversation" and "Add people" offer everyone whom you've ever been with in a conversation, even if they've left, each with their address. They never offer someone whom you've blocked, who can still be added by their whole address or by "Add back".
- A name brings someone in only once their suggestion is pressed, or picked with Enter. "Start" or "Add" with a name that's only typed or pasted changes nothing, says why, and keeps what was entered.
- An address that's typed or pasted with its @ is taken as it is. It's never completed to a contact's, or taken for a contact's name.
- A press about another person or message is carried out, and asks first as usual, even while an earlier one is being saved. A second press on the same thing does nothing more. So "Add" leaves out those whom an earlier press is still adding.
- A writer counts as having read their own message.
- A conversation has up to 20 people at a time, a name of up to 60 characters, and messages of up to 4,000.
- Only someone with a working account can be added. If one address in a list can't be, nobody in that list is. Repeats are passed over, but a list of over 100 is refused, and so is an address of over 1,000 bytes.
- A search looks at the messages that were sent or corrected in the last 5,000 lines of your own history, each once, by the newest wording that you got. It shows the 20 matches that were sent last, and says if it stopped early.
- Each of your own messages, however old, has a menu with "Correct" and "Take back". Correcting first names who will keep the earlier words, and leaves an unsent draft alone. Taking back asks first, and doing it twice is harmless.
- A message can be corrected 10 times, within a message's limits. Words that are the same as its newest do nothing, and don't count. A correction from an old screen goes on top of any that the screen hadn't seen, and to whoever is there by then.
- A corrected message stays in its place, marked "Corrected", which opens the earlier wordings that you got, with their times. Someone who missed one correction can still get the next.
- Each correction has a line, "Ann corrected a message: We leave at 7", in the history and the list. In both it leads to the message. It's one unread for all but its writer, and can't be quoted.
- A quotation is marked "since corrected" for anyone who got its wording and a later one.
- A receipt names those who were there for the message but missed the wording that you see. It has no tick while nobody has read it.
- A message that was taken back keeps its place, its writer and its time, and says "Message taken back", with no receipt and no quotation of its own. Its corrections' lines lose their words. Quotations of it say "Quotes a message that was taken back", but those that were hidden stay so. It can't be found, corrected or quoted.
- An unsent quotation of a message that's taken back is dropped, with a notice, and the reply's own words stay. A reply that quotes it from an old screen is refused, and its words go back to the field.
- A reply is a message that quotes any wording of another, whoever wrote it and however long ago. It counts once, and only under the message that it quotes. One that's taken back drops out, and a message that's taken back has no count.
- A message with replies says "1 reply" or "3 replies", which opens them, oldest first by when they were sent. Each has its writer, its time and the start of the newest wording that you got, and leads to its place in the history. With more than 50, the list has the last 50 and says "Showing the last 50 of 60", and the count is still exact.
- The count and an open list keep up without a reload, and leave an unsent draft alone. A list stays open until it's closed or a reply is pressed, even if its message leaves the page or it has nothing left to show.
