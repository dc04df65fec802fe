# Notes

## Open questions
None.

## Rules that must always hold

### Who may see and do what
| Who | Sees | Can |
|-|-|-|
| A visitor | Nothing | Join, or sign in |
| Anyone signed in | The conversations that they're in, or once were, and whom they've blocked | Start a conversation, block the host of one of theirs, and unblock them |
| Someone in a conversation | Who is in it, and all that happened while they were | Write and quote in their own name, correct or take back their own messages, mark it read, and leave |
| Its host, while in it | The same, and who used to be in it | Also add people, remove them and rename it |
| Someone who is out of it | What happened while they were in it, who has read that, and its name and people as they left them | Mark that read, and take back their own messages. The host can also rejoin |
| Staff and admins | Everyone's account, and no more of any conversation than anyone else | Invite people and disable accounts |

Nobody can do more than this, and a stranger can't tell that a conversation exists. Whatever you press to add, remove, correct or take back is done once, even while another press is being saved, or you're told that it wasn't.

### What you missed
- Nobody sees or quotes a message that was sent while they were out of the group, or before they first joined it.
- A quotation keeps the wording that its writer's screen had. Anyone who didn't get that wording sees that something was quoted, but not its words, its writer or its time.
- Nothing tells someone what happened while they were out, or that there was a correction which they didn't get. That goes for a gap, a mark, a count, a receipt, an order, how a name is shown and whom they're offered. They learn only who has read their own history, which of its messages were taken back, and the name and people that they find once they're in. The owner accepts the two leaks that README.md names.

### Messages
- History is never rewritten: not what was said, not its order, and not who was there. The one exception is that a writer can take a message back.
- A correction goes to just those who were there for the message and are there now.
- Once a message is taken back, none of its words is ever sent to anyone again, in any of its wordings. That can't be undone. Those who saw it learn that it was taken back, but not when, and nobody else learns anything. It adds no line, and changes no list's order.
- A reply counts, and is listed, only for those who were there for it and got the wording that it quotes, so two people can see different counts. The count under a message agrees with the list that it opens.
- Unsent words and quotations are never stored, on the device or the server.

### People
- The host never changes, so nobody is added or removed while they're out.
- Anyone who has left can be added again, unless they've blocked the host. So everyone who is in a conversation, or ever was, has a membership of it.
- Nobody comes or goes without a line in the history, which names just those who did. A new name has a line too.
- Nobody is brought into your conversation unless you picked them, pressed "Add back" for them or gave their address.
- Nobody whom you've blocked can bring you into a conversation, even from an old screen. They're refused just as for an address with no account, even if you're already in it, and nothing else shows a block to anyone but you.
- Blocking and unblocking change no receipt, and nothing that's already in a history.

### Reading
- A message is read by all only when everyone who was there at its sending has read it, and its writer counts as having done so. Leaving doesn't let anyone off, and joining later doesn't hold it up.
- On your screen, someone has read a message once they've read the newest wording that you both got. So a correction can undo "Read by all".
- A read position never moves backward. Only you move yours, and only to something that you can see, so an old screen never marks a newer message read. Correcting, taking back, blocking, unblocking and looking at replies move nobody's.
- An unread count has only other people's messages and corrections that you can see, and none that was taken back.

## Other rules

### Reading a history
- Opening a conversation doesn't mark it read. "Mark as read" marks all of it, up to that screen's last line. Writing in it does the same, but only if the screen goes back to the first unread message and is scrolled to its end. "Mark these as read", on an older page, marks only what's on that page.
- While you're scrolled away from the end, new lines leave what you're looking at in place, and your unread count keeps up. A page holds 200 lines, and the rest are behind "Show later messages". At the end, or after "Jump to latest", the view follows new lines.
- A search looks at the messages that were sent or corrected in the last 5,000 lines of your own history, each once, by the newest wording that you got. It shows the 20 matches that were sent last, and says if it stopped early.
- The list goes by the time of the last line that you saw in each conversation. Its filters, its search and the count in the tab's title cover all its pages.

### Writing
- A conversation's name has up to 60 characters, and a message or a correction up to 4,000.
- Each conversation keeps its unsent words and quotation until they're sent or cleared, or the tab is reloaded or closed. A message that fails goes back there, but one that still says "Sending" when the tab goes is only said not to have been saved. Someone who is out sees their words under "Not sent", and can discard them.
- Unsent words go with their session, whether its owner signs out, it expires, the password is changed elsewhere or the account is disabled. That covers drafts, a half-made correction, and messages that had failed or were being sent. They don't come back if the same person signs in again, in a field or in a notice.
- Each of your own messages, however old, has a menu with "Correct" and "Take back". Correcting first names who will keep the earlier words, and leaves a draft alone. Taking back asks first.
- A correction from an old screen goes on top of any that the screen hadn't seen, and to whoever is there by then. Someone who missed one correction can still get the next.
- A corrected message stays in its place, marked "Corrected", which opens the earlier wordings that you got, with their times. Each correction also has a line, "Ann corrected a message: We leave at 7", which leads to the message from the history and the list (README.md has a known limit on that). It's one unread for all but its writer, and can't be quoted.
- A message that was taken back keeps its place, its writer and its time, and says "Message taken back", with no receipt, quotation or count of replies. Its corrections' lines lose their words, and it can't be found. Quotations of it that weren't hidden say "Quotes a message that was taken back".
- An unsent quotation of a message that's taken back is dropped, with a notice. A reply that quotes it from an old screen is refused. Either way, the reply's own words stay in the field.
- A receipt has no tick while nobody has read the message.
- A reply is a message that quotes any wording of another, whoever wrote it and however long ago. It counts once, and only under the message that it quotes, which says "1 reply" or "3 replies".
- That count opens the replies, each of which leads to its place in the history. With more than 50 it says "Showing the last 50 of 60". The list keeps up without a reload, and stays open until it's closed or a reply is pressed, even if its message leaves the page or it has nothing left to show.

### People
- People are found by email address, and there's no directory. So a signed-in person can learn whether an address has an account, and people who share a conversation see each other's addresses.
- "New conversation" and "Add people" offer your contacts, even those who have left, each with their address. Someone whom you've blocked can still be added, by their whole address or by "Add back".
- A name brings someone in only once their suggestion is pressed, or picked with Enter. "Start" or "Add" with a name that's only typed or pasted changes nothing, says why, and keeps what was entered. An address with its @ is taken as it is, and is never completed to a contact's or taken for a contact's name.
- Only someone with a working account can be added. If one address in a list can't be, nobody in that list is. Repeats are passed over, as are those whom an earlier press is still adding. A list of over 100 is refused, and so is an address of over 1,000 bytes.
- Wherever a conversation gives a name without its address, one that could be mistaken is shown as "Sam (lee@example.com)". Capitals and spaces at the ends make no difference to whether it could.
- People are listed with the oldest account first.
- A conversation's "More" menu has "Leave and block" for a guest who is in it, and "Block" for one who is out, until they've blocked its host. Each asks first. Either way they end up out of that one, even if they were added back while they were being asked.
- The conversations of a host whom you've blocked are also left out of your list's filters, its search and the title's count. You stay in the others that you were in, and can open any by its link.
- "Your account" lists whom you've blocked, by name and address, each with "Unblock". Blocking or unblocking twice is harmless.
- A disabled account stays in its conversations. Messages wait for it to read them, and it sees them all if it's enabled again.
- When the server has no room for messages, people can still leave, block a host, take a message back or be removed, while the store's reserve lasts. That includes someone who has made over 1,000 changes that day.
