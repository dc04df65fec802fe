# Alcove

Alcove is a web app for private conversations in small groups whose members come and go. You see only what was sent while you were in the group, with a gap for each time that you weren't. Each message says who has read it and who still hasn't. You can quote a message, follow its replies, and correct or take back your own.

Staff invite people and disable accounts, and admins give roles and can demote or disable each other. Neither can open other people's conversations. Messages aren't encrypted, though, so whoever has the server's disk can read them.

## Try it
Start the server from this folder. It needs Node 22.15 or later, and prints the mail that it would send.

    stet run --watch

Open http://127.0.0.1:8081 in two browsers, or in one ordinary window and one private one. One is Ann's, and the other is Bo's.

1. Ann presses "Create an account", and enters `ann@example.com`, `Ann` and the password `a-password`. She presses "Join", copies the code from the terminal into "Code", and presses "Join" again. Bo does the same with `bo@example.com` and `Bo`.
2. Ann presses "New", types `Trip` under "Name" and `bo@example.com` under "People", and presses "Start".
3. She writes `We leave at 6` and presses Enter. Under it she sees "Not read yet by Bo".
4. Bo opens "Trip" from his list, and presses "Mark as read". Ann's receipt changes to "Read by all · Bo".
5. Bo opens "More", the three dots at the top right, and chooses "Leave conversation" and then "Leave".
6. Ann writes `Bo's cake is ready`. Its receipt says "Only you were here".
7. Ann opens "People", the faces at the top right, presses "Add back" beside Bo, and closes the panel. She writes `Welcome back`.
8. Bo now sees "We leave at 6", a gap that says "You were away", and "Welcome back". He never sees the message about the cake.

To check a change, run `stet prove --thorough` and then `stet test --thorough --scripts`.

## How it works
A *line* is anything in a history: a message, a correction, a new name, or someone coming or going. Each is saved with its *audience*, the people who were there. What you see, what you can quote and whom a receipt waits for all follow from that. The *host* is whoever started the conversation.

A message and its corrections are its *wordings*, and each has its own words and audience. A quotation saves only a wording's position, which each reader looks up for themselves. Two people have *met* in a conversation if both saw a line that brought one of them in.

Start at src/state.stet, which has the data and its rules. Only its parts can reach its tables, and of those, access.stet says who may see and do what. The other files in src/ export what the page in site/src/ calls. AGENTS.md says where new code and tests go, and NOTES.md has the rules that aren't here or in SPEC.md.

## What's proved
The proofs are about calls that return, so they don't rule out a panic. They trust Stet's store, and that sign-in finds the right user.

**Every change to the data keeps these rules,** including any that's added later (`State.rules` and `State.invariants`).
- A message's audience is just those who are there, including its writer. Nobody quotes a wording that they missed.
- Only its writer corrects a message, while they're there. The correction goes to just those who were there for the message and are there now.
- New lines go at the end, and only taking back changes an old one. Only a message's writer can do that. It removes the words of every wording for good, and the message can't then be corrected or quoted.
- The host never changes. Only they add or remove others or rename the conversation, and only while in it.
- Each coming, going or new name has a line that says just what changed. Those who go keep the name that the conversation had then. Whenever someone is added, the people are put in an order that doesn't show who came last.
- Nobody is brought in by someone whom they've blocked. Only you change your blocks, and you can't block yourself.
- Only you move your read position, never backward, and only to something that you can see.
- The host and everyone present or in an audience is a member of a conversation that exists, and a wording has its words until it's taken back.

**Valid requests work,** if the store has room. For sending and marking read, the proof covers the whole call. For the rest it covers the method that makes the change, and the few lines that call it are partly proved and partly tested.
- Anyone who is there can send a message, and quote any wording that they got and that isn't taken back. It's saved as it was sent. Sending and marking read move your position just as far as you asked, unless you were further.
- A writer who is there can correct a message just 10 times. That saves the words that were sent, unless they're the newest already, and moves no read position.
- A writer can take a message back, even twice or once they're out, and nothing else changes.
- Anyone can start a conversation with up to 19 others, or leave one. A host who is in it can remove anyone, or add people up to 20 in all, and one who is out can rejoin if there's room. Each of these moves just the people that it names, and brings in only those who haven't blocked the host.
- Anyone else who was ever in a conversation can block its host, and is then out of it. That adds just that block, and changes no read position or other conversation. Unblocking only lifts it.

**The server sends you only your own view** (the queries' claims, with own_view.stet and secrecy.stet).
- You can open and search just the conversations that you were ever in. With no filter or search, your list has just those, less any whose host you've blocked, newest first, in pages of 50 that skip none.
- Your blocked list is exact, and your contacts are just the others whom you've met, less those on it.
- Every line and search match is one that you were there for, with its own writer and time. A message has the newest wording that you got, and offers only others that you got. A correction's line has its own words. The one function that reads saved words gives none that were taken back.
- A quotation shows the wording that was quoted, marked "since corrected" just when you got a later one. It's hidden from just those who missed that wording, even once it's taken back.
- A message has a count just when you saw a reply to a wording of it that you got, and neither is taken back. Its list has only such replies, oldest first, each with its writer, its time and the start of your newest wording. For the same data it has as many rows as the count, up to 50.
- A message is "read by all" exactly when everyone in its audience but its writer has read it, and each correction that they and you both got. Its receipt says just who has, who hasn't, and who missed the wording that you see.
- Another person's name has their address just when it's "you", yours, or that of someone else whom you've met in that conversation.
- Your histories and your list, and any refusal to show them, would be the same whatever the wordings that you missed had said.
- While you're in a conversation you see its name and people. While you're out you see the name that you left it with, and only people with whom you've shared a line somewhere. Only a host who is in it sees its former members.
- Unread counts are taken only from other people's wordings that you got and that aren't taken back.

**On the page, only the people picker has proofs.** Each suggestion's label ends with its address, and once you've typed an @, no other address is offered. It gives its form just its chips' addresses, and refuses while its field or a chip has words with no @. It accepts up to 100 chips with addresses, if its field is empty.

## What's only tested
- A scan of every entry, on generated histories, checks that counts of unread messages and replies are exact, and that a list has the last replies, once each. It also checks that a page of a history skips no line, that someone who is out sees just the people whom they left, and that you've met everyone who shared a line with you.
- A plain model checks histories, wordings, quotations, replies, receipts, unread counts, searches and the list's last line, as four people act at random. Gaps, the list's filters, the title's total, renaming and finding an account by its address have tests of their own.
- Scenes that are played twice check that no reply shows *whether* anything happened that you missed, or when a message was taken back. They also cover missed words in the other routes, a block, and whether a conversation exists and when it began. Timing isn't compared.
- Other scenes cover accounts, old screens, lost and repeated calls, crashes, disk faults and seven races. That only staff set someone else's name is checked at each change.
- Scripts in test/ run the built server on earlier releases' data, with its memory full, and with 20 people, 5,100 of the longest messages, 5,500 replies and 12,000 conversations.
- The rest of the page is tested in src/screens/. That includes what it shows, whom the picker offers, which call a press sends, how far it marks read, keeping a reader's place, and keeping drafts off the device and dropping them with their session.

## Known leaks
Two leaks are known, and neither shows what was said:
- A position goes by the millisecond, or else is the next free one. So if you're added while positions are ahead of the clock, your line's position can show how many lines you missed. They get ahead when lines come faster than one a millisecond, which a member's script can bring about for a short while, or when the server's clock is set back. A correction that you miss doesn't move the next line that's for everyone. It can show in a position only if the clock is set back just after it, or if the next line is a correction that you get and someone else who is there doesn't, or if 100 come in a row. The last two also take positions that aren't behind the clock.
- A conversation from a release that didn't yet make ids at random has the time that it was started in its id.

## What may stay of a message that's taken back
Its words are removed from the store at once, and are never sent again. They aren't in the server's log. But:
- **The store's files** keep them until they're next rewritten, which is within a day while the server runs (`erase_within` in `saved_state.Options`). A hash of the request that sent them is kept for a day too, to recognize a repeat, and is then erased in the same way. Words as short as a PIN could be guessed from it.
- **The disk** may keep them in blocks that those files no longer use, so encrypt it.
- **Backups and other copies of the data** keep them for as long as you keep those. That includes any made before the store's files were rewritten. Restoring one from before the message was taken back shows it to its readers again, and nothing records that it has to go.
- **Its writer, its time, its audience** and the lines of its corrections stay for good. When it was taken back isn't saved with it, but the log has the time of each call, with its caller and its conversation.
- **A browser** that's offline shows the words until it's back, and a hidden tab holds them for up to a minute or so. Back and Forward can show a screen as it last was, until the server answers. Nothing recalls what someone has copied, or typed into a message of their own.

## Known limits
- The people picker doesn't suggest a contact by an address that has a capital, such as Lee@example.com. Typing the whole address still adds them.
- On a phone, the picker's suggestions can cover "Add". A press there picks the suggestion, and adds nobody.
- Right-to-left text at the end of a line, such as a Hebrew name after "You added", gets mixed up with that line's time. A name that ends in a right-to-left override (U+202E) turns the rest of a receipt backward.
- Back or a reload can put you at the end of a history that you were catching up on. Writing there can then mark read the messages that you skipped.
- Two replies that fail come back to the field as one, under the first one's quotation.
- A notice that quotes your own unsent words stays until you dismiss it, even if you then send them and take them back. Nobody else sees it.
- A correction in the list doesn't lead to its message if that's among the last 50 lines. The conversation opens at its end, unless it was open already. This shows in a real browser, but not in the scenes, whose test of it passes.
- Names that only look alike get no address beside them, such as "Sam" with a Cyrillic "а" or an invisible character. Nor does a name that has an address typed into it. "People" gives everyone's real address, though that can have such letters too.
- Unsent words are off the page once their session has ended, but stay in the tab's memory until it's reloaded.

## Stet's parts
The page uses the look, icons, avatar, dialog, menus, tabs, toasts, tooltips, relative_time and combobox. It leaves out these:
- extra/panes, since a phone shows one pane at a time, and the list has nothing to gain from being resized.
- extra/data_table, since there's no table. The staff's accounts are the starter's list.
- drafts.Autosave, since it stores a draft on the device. site/src/unsent.stet keeps them in memory.
- A form's `edits` and `calls.Edit`, for a correction, since the server would keep the words to answer a repeat with. Earlier wordings are kept, so one correction can't lose another.
- A menus.Popover, for a message's replies, since new replies can push that message off the page, and would close it. They're in a dialog.
- widgets/shortcuts, since the only keys are Enter and Escape in the message field.

## Putting it online
Stet's pages are experimental, and `stet doc KNOWN.pages` lists their known bugs.

**Close joining wherever strangers can reach the server,** by setting `anyone_may_join` to false in share/joining.stet. Staff then invite everyone. There's no quota and no message is ever deleted, so one account can store several GB a day, and a few accounts can fill the server's memory, after which nobody can write or mark anything read.

**Back up before you deploy corrections.** Earlier releases refuse the data once a message has been corrected or taken back.

**Counting replies takes memory,** about 60 bytes for each reader of each reply, including those that are already saved. A server that's nearly full needs room for that before it's upgraded.

For a hosting service, run `stet release --verify --target x86_64-linux-gnu` and then `stet deploy docker`, which adds a Dockerfile and out/backup. Ship everything in out/, and give it these settings. `stet doc DEPLOY BACKUPS` has the rest.
- HOST=0.0.0.0 serves other machines, and PORT is 8080 by default. HOSTS lists the names that people call it by, separated by commas, such as notes.example.com or a router's nas.lan or nas.fritz.box. The server refuses any other, apart from an address or a local name such as localhost.
- STET_BEHIND_PROXY=https says that a proxy in front of it handles TLS. With no proxy, as on a local network, set it to `none`. Passwords and cookies then travel unencrypted.
- DATA is the folder that it saves in, which has to be on a disk that lasts. After the first start, set DATA_THERE=1, so that it won't start empty if that disk is missing. Back it up with `out/backup --from FOLDER --to NEW_FOLDER`, and never with cp.
- ADMIN_EMAIL and ADMIN_PASSWORD add an admin. Use an address that's yours, since its mail can reset the password. If no admin can sign in, a new address adds another.
- SMTP is the mail relay's HOST:PORT, and SMTP_LOGIN is user:password@HOST if it needs a login. MAIL_FROM is the sender's address, and SITE_URL is where a mail's links lead. Nobody can join without mail, so to try a built server, set SMTP=log.
