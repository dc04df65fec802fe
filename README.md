# Alcove

Private conversations for small groups whose members come and go. You see only what was sent while you were in the group, with a gap for each time that you weren't, and each message says who has read it and who still hasn't. You can correct your own messages, or take them back, and a message that's been quoted leads to its replies. NOTES.md has the rules.

    stet run --watch    # serves it at http://127.0.0.1:8081, and needs Node 22.15 or later
    stet prove
    stet test --scripts

To try it, create two accounts in different browsers. `stet run` prints the codes that it would mail. Then start a conversation with the other's address. Staff can invite people and disable accounts, and admins give roles and can demote or disable each other. Neither can open other people's conversations, but messages aren't encrypted, so whoever has the server's disk can read them.

## How it works
Each message is saved with its *audience*, the people who were there, which never changes. What you see, what you can quote and whom a receipt waits for all follow from that. A quotation saves only a position, which each reader looks up for themselves.

A correction is a line of its own, with its own words and audience. It and its message are both *wordings*. You're shown the newest that you got, and a quotation saves the position of one. Taking a message back marks each of its wordings and removes their words, and is the only change that's ever made to a saved line.

Replies aren't saved with the message that they quote. An index has each one under the wording that it quotes, once for each person in its audience. So your count adds up a number for each wording that you got, however many replies there are, and the list reads only the last 50 of each.

Names aren't unique, so src/names.stet adds the address to one that its reader could take for someone else's. Names that only look alike aren't caught, such as "Sam" with a Cyrillic "а" or an invisible character, or one that has an address typed into it. "People" gives the real address of everyone who is there.

Start at src/state.stet, which has the data and its rules. Its tables are private to its parts: access.stet says who may see and do what, and changes.stet, correcting.stet, reading.stet and blocking.stet make the changes. The other files in src/ export what the screens in site/src/ call, and src/screens/ tests those screens.

## What's proved
All but the last of these are about the server. What the page shows, and that a press sends the right call, are only tested. The proofs are about calls that return, so they don't rule out a panic. They trust Stet's store, and that sign-in finds the right user.

A *line* is anything in a history: a message, a correction, a new name, or someone coming or going. The *host* is whoever started the conversation.

**For every call that changes the data,** including any that's added later (`State.rules` and `State.invariants`, which also run at each change):
- A message's audience is just the people in the conversation at that moment, and its writer is one of them.
- Only its writer corrects a message, and only while they're there. The correction's audience is just those who were there for the message and are there now.
- History is never rewritten, but for taking back, and what's new goes at its end.
- Only its writer takes a message back, and all its corrections go with it. Their words are removed, and can't be put back. It can't then be corrected or quoted.
- Only the host adds or removes other people or renames the conversation, and only while in it. The host never changes.
- Nobody comes or goes without a line that names just those who did, and a new name has a line that gives it.
- Whenever someone is added, the people are put in an order that doesn't show who came last.
- Someone who leaves or is removed keeps the name that the conversation had then.
- Nobody is brought into a conversation by someone whom they've blocked. Only you change your blocks, and you can't block yourself.
- Nobody quotes a wording that they weren't there for.
- A read position never moves backward. Only its owner moves it, and only to something that they can see.
- The host, everyone present and everyone in an audience is on record as a member, of a conversation that exists. Each wording has its words until it's taken back. A new release checks the saved data for this.

**That valid requests work,** if the store has room (changes.stet, correcting.stet, reading.stet and blocking.stet):
- Anyone who is there can send a message, and quote any wording that they got, unless it's been taken back. It's saved with the words and the quotation that were sent, and marks no more read than was asked.
- A writer who is there can correct their message 10 times, and no more. That saves the words that were sent, changes nothing if they're the newest already, and moves no read position.
- A writer can take their message back, even once they're out, and more than once. That adds no line, and changes no other line, no read position and no conversation.
- Anyone can start a conversation with up to 19 others. While its host is in it, they can remove anyone, and add people up to 20 in all. Both starting and adding take only people who haven't blocked the host. Anyone can leave, and a host who has left can rejoin if there's room. Each of these moves just the people that it names.
- Anyone can mark read what they were there for. That goes just as far as was asked, unless they were further already.
- Anyone who was ever in a conversation, but for its host, can block the host, and is then out of it. That adds just that block, moves no read position and changes no other conversation. Unblocking lifts just that block, and changes nothing else.

For sending and marking read, these proofs cover the whole call. For the rest they cover the method that makes the change, and the few lines that call it are partly proved and partly tested. Finding accounts by their addresses, and accepting a valid new name, are only tested.

**About what the server sends you** (the queries' claims, with own_view.stet and secrecy.stet):
- With no filter or search, your list has just the conversations that you're in or once were, less those whose host you've blocked. It's in pages of up to 50 that skip none, with the newest line first. That each row shows the *last* line that you saw is only tested.
- You can open and search just the conversations that you were ever in, even if you've blocked their host.
- Your list of blocked people has just those whom you've blocked.
- Your contacts are just the others whom you've met in some conversation, less those whom you've blocked. So who came or went while you were out, and who has blocked you, make no difference to who they are.
- Every line in a history or the list, and every match of a search, is one that you were there for, with its own writer and time. A message has the newest wording that you got, and offers only earlier ones that you got. A correction's line has that correction's words. That a history leaves nothing out, that its gaps are right, and that a search finds what it should, are only tested.
- The one function that reads saved words gives none of a wording that's been taken back.
- A quotation shows the wording that was quoted, and is marked "since corrected" just when you got a later one. It's hidden just from those who missed that wording, and stays hidden from them if the message is taken back.
- A message has a count of replies just when you saw a reply that quotes a wording of it that you got, and neither has been taken back. Its list has only such replies, oldest first, each with its own writer and time and the start of the newest wording that you got. So it never shows what a hidden quotation is of.
- For the same saved data, the count under a message is the one that its list gives, and the list has that many rows, up to 50. That each reply is counted and listed once, and that those 50 are the last, are only tested.
- A message is "read by all" exactly when everyone in its audience but its writer has read it, along with each correction that they and you both got. Its receipt rightly lists each of them as having read it or not, and says just which of them missed the wording that you see.
- Another person's address is added to their name just when that name is "you", yours, or that of someone else whom you've met in that conversation. You've met if you both saw a line that brought one of you in, so someone who came and went while you were out makes no difference.
- Whatever the messages and corrections that you missed had said, your histories and your list would be the same, and so would any refusal to show them. That you can't tell *whether* you missed any is only tested, and has two known leaks (below).
- While you're in a conversation you see its name and its people. While you're out you see the name that you left it with, and only people whom you've been in some conversation with. Its list of former members is empty for all but the host, while they're in it.
- The lines from which your unread counts are taken are only other people's messages and corrections that you were there for, and that haven't been taken back. The numbers themselves are only tested.

**About the page:** once what's typed in the people picker has an @, no other address is offered, and each suggestion's label ends with its address. A picker gives its form just the addresses of its chips, and refuses while its field or a chip has words with no @. Up to 100 chips with addresses, and an empty field, are accepted. Which of your contacts it offers, how typing becomes a chip, and that the forms send what it gives, are only tested.

## What's only tested
- That an unread count is exact, that a page of a history skips no line and isn't empty, and that someone who is out sees just the people whom they left. These use a range of an index, which the prover doesn't follow. Each is compared with a scan of every entry, on generated histories.
- That a count of replies is exact and its list has the last of them, which is compared with a scan too. The page has tests that both keep up, and that looking at them marks nothing read and leaves a draft alone.
- That the people whom you've met are all who were there for any line that you saw, which is compared with a scan too, and that the page shows the name with the address wherever it should.
- Histories, wordings, quotations, replies, receipts, unread counts, searches and the list's last line match a plain model, as four people come, go, correct and take back at random. Gaps, what the list's filters keep, the total in the tab's title and the names of accounts have tests of their own.
- That no reply shows *whether* anything happened while you were out: a message, a new name, or people coming and going. The same goes for whether a conversation exists and when it was started, and for missed words in the other routes' replies. Timing isn't compared.
- That no reply shows *whether* there was a correction that you didn't get, that a message which you never saw was taken back, or when one that you saw was. The same goes for open screens dropping the words, and for a repeated call not bringing them back.
- That the data of the last releases without corrections and without counts of replies still opens, and that its replies are counted (test/old_data.py).
- That a blocked host is refused just as for an address with no account, and that no other reply shows a block to anyone else.
- Disabled accounts, old screens, lost replies, crashes and disk faults, and seven races with 128 seeds each.
- The built server, with 20 people and 5,100 messages of the greatest length, with a page of them corrected 10 times and taken back, with 5,000 comings and goings, with 5,500 replies to one message, with 12,000 conversations in one list and their host blocked, and with its memory full (test/full_size.py).
- That drafts stay with their conversations and off the device, which is compared with a model as someone types, quotes, sends, moves about and reloads at random.
- That a press to add, remove, correct or take back is done once while another is being saved, for each pair of them, and that a refusal is told.
- That new lines don't move the view of someone who has left the end, whichever way they left it, and that it follows them again at the end.
- That the page sends a correction, whatever other corrections its dialog had or hadn't seen.
- That unsent words are nowhere on the page once their session has ended. Stet quotes lost typing in notices of its own, which site/src/lost_typing.stet dismisses. The words stay in the tab's memory until it's reloaded.
- Accounts, and the rest of the page, including how far it asks to mark read. That only staff set someone else's name is checked at each change.

Two leaks are known, and neither shows what was said:
- A position goes by the millisecond, or else is the next free one. So if you're added while positions are ahead of the clock, your line's position can show how many lines you missed. They get ahead when lines come faster than one a millisecond, which a member's script can bring about for a short while, or when the server's clock is set back. A correction that you miss doesn't move the next line that's for everyone. It can show in a position only if the clock is set back just after it, or if the next line is a correction that you get and someone else who is there doesn't, or if 100 come in a row. The last two also take positions that aren't behind the clock.
- A conversation from a release that didn't yet make ids at random has the time that it was started in its id.

## What may stay of a message that's taken back
Its words are removed from the store at once, and are never sent again. They aren't in the server's log. But:
- **The store's files** keep them until they're next rewritten, which is within a day while the server runs (`erase_within` in `saved_state.Options`). A hash of the request that sent them is kept for a day too, to recognize a repeat, and is then erased in the same way. Words as short as a PIN could be guessed from it.
- **The disk** may keep them in blocks that those files no longer use, so encrypt it.
- **Backups and other copies of the data** keep them for as long as you keep those. That includes any made before the store's files were rewritten. Restoring one from before the message was taken back shows it to its readers again, and nothing records that it has to go.
- **Its writer, its time, its audience** and the lines of its corrections stay for good. When it was taken back isn't saved with it, but the log has the time of each call, with its caller and its conversation.
- **A browser** that's offline shows the words until it's back, and a hidden tab holds them for up to a minute or so. Back and Forward can show a screen as it last was, until the server answers. Nothing recalls what someone has copied, or typed into a message of their own.

## Stet's parts
The page uses the look, icons, avatar, dialog, menus, tabs, toasts, tooltips, relative_time and combobox. It leaves out these:
- extra/panes, since a phone shows one pane at a time, and the list has nothing to gain from being resized.
- extra/data_table, since there's no table. The staff's accounts are the starter's list.
- drafts.Autosave, since it stores a draft on the device. site/src/unsent.stet keeps them in memory.
- A form's `edits` and `calls.Edit`, for a correction, since the server would keep the words to answer a repeat with. Earlier wordings are kept, so one correction can't lose another.
- A menus.Popover, for a message's replies, since new replies can push that message off the page, and would close it. They're in a dialog.
- widgets/shortcuts, since the only keys are Enter and Escape in the message field.

## Putting it online
Stet's pages are experimental, and `stet doc KNOWN.pages` lists their known bugs.

**Close joining wherever strangers can reach the server,** by setting `anyone_may_join` to false in share/joining.stet. Staff then invite everyone. There's no quota and no message is ever deleted, so one account can store several GB a day, and a few accounts can fill the server's memory, after which nobody can write.

**Back up before you deploy corrections.** Earlier releases refuse the data once a message has been corrected or taken back.

**Counting replies takes memory,** about 60 bytes for each reader of each reply, including those that are already saved. A server that's nearly full needs room for that before it's upgraded.

For a hosting service, run `stet release --verify --target x86_64-linux-gnu` and then `stet deploy docker`, which adds a Dockerfile and out/backup. Ship everything in out/, and give it these settings. `stet doc DEPLOY BACKUPS` has the rest.
- HOST=0.0.0.0 serves other machines, and PORT is 8080 by default. HOSTS lists the names that people call it by, separated by commas, such as notes.example.com or a router's nas.lan or nas.fritz.box. The server refuses any other, apart from an address or a local name such as localhost.
- STET_BEHIND_PROXY=https says that a proxy in front of it handles TLS. With no proxy, as on a local network, set it to `none`. Passwords and cookies then travel unencrypted.
- DATA is the folder that it saves in, which has to be on a disk that lasts. After the first start, set DATA_THERE=1, so that it won't start empty if that disk is missing. Back it up with `out/backup --from FOLDER --to NEW_FOLDER`, and never with cp.
- ADMIN_EMAIL and ADMIN_PASSWORD add an admin. Use an address that's yours, since its mail can reset the password. If no admin can sign in, a new address adds another.
- SMTP is the mail relay's HOST:PORT, and SMTP_LOGIN is user:password@HOST if it needs a login. MAIL_FROM is the sender's address, and SITE_URL is where a mail's links lead. Nobody can join without mail, so to try a built server, set SMTP=log.
