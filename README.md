# Alcove

Private conversations for small groups whose members come and go. You see only what was sent while you were in the group, with a gap for each time that you weren't, and each message says who has read it and who still hasn't. NOTES.md has the rules, and the questions that the brief left open.

    stet run --watch    # serves it at http://127.0.0.1:8081, and needs Node 22.15 or later
    stet prove
    stet test --scripts

To try it, create two accounts in different browsers. `stet run` prints the codes that it would mail. Then start a conversation with the other's address. Staff can invite people and disable accounts, and admins give roles and can demote or disable each other. Neither can open other people's conversations, but messages aren't encrypted, so whoever has the server's disk can read them.

## How it works
Each message is saved with its *audience*, the people who were there, and is never changed. What you see, what you can quote and whom a receipt waits for all follow from that. A quotation saves only a position, which each reader looks up for themselves.

Start at src/state.stet, which has the data and its rules. Its tables are private to its parts: access.stet says who may see and do what, and changes.stet and reading.stet make the changes. The other files in src/ export what the screens in site/src/ call, and src/screens/ tests those screens.

## What's proved
For every mutation, including any that's added later:
- A message's audience is just the people in the conversation at that moment, and its writer is one of them.
- History is never rewritten, and what's new goes at its end.
- Only the host adds or removes other people or renames the conversation, and the host never changes.
- Nobody quotes a message that they weren't there for.
- A read position never moves backward. Only its owner moves it, and only to something that they can see.

For the functions that decide:
- One function alone can read a saved message's words, and it gives them only to a viewer in that message's audience. That each query sends just its own caller's view is only tested.
- Someone who leaves or is removed is no longer in the conversation.
- Marking read takes a read position just as far as was asked, unless it was further already.
- A receipt says "read by all" exactly when everyone else in the audience has read that far. Each of them is on the right one of its two lists. Putting that receipt under the right message is only tested.

## What's only tested
- Histories, quotations, receipts and unread counts match a plain model, as four people come and go at random. Gaps, paging and search have tests of their own.
- Someone who was away gets the same replies whether or not a message was sent, and a latecomer the same whatever a quoted message said. Timing isn't compared. If the server's clock is set back, positions can show how many lines were missed until it catches up.
- Strangers, old screens, people acting at once, lost replies, crashes and disk faults.
- The built server, with 20 people and 5,100 messages of the greatest length (test/full_size.py).
- All of the page.

## Stet's parts
The page uses the look, icons, avatar, dialog, menus, tabs, toasts, tooltips, relative_time and combobox. It leaves out these:
- extra/panes, since a phone shows one pane at a time, and the list has nothing to gain from being resized.
- extra/data_table, since there's no table. The staff's accounts are the starter's list.
- widgets/shortcuts, since the only keys are Enter and Escape in the message field.

## Putting it online
Stet's pages are experimental, and `stet doc KNOWN.pages` lists their known bugs.

For a hosting service, run `stet release --verify --target x86_64-linux-gnu` and then `stet deploy docker`, which adds a Dockerfile and out/backup. Ship everything in out/, and give it these settings. `stet doc DEPLOY BACKUPS` has the rest.
- HOST=0.0.0.0 serves other machines, and PORT is 8080 by default. HOSTS lists the names that people call it by, separated by commas, such as notes.example.com or a router's nas.lan or nas.fritz.box. The server refuses any other, apart from an address or a local name such as localhost.
- STET_BEHIND_PROXY=https says that a proxy in front of it handles TLS. With no proxy, as on a local network, set it to `none`. Passwords and cookies then travel unencrypted.
- DATA is the folder that it saves in, which has to be on a disk that lasts. After the first start, set DATA_THERE=1, so that it won't start empty if that disk is missing. Back it up with `out/backup --from FOLDER --to NEW_FOLDER`, and never with cp.
- ADMIN_EMAIL and ADMIN_PASSWORD add an admin. Use an address that's yours, since its mail can reset the password. If no admin can sign in, a new address adds another.
- SMTP is the mail relay's HOST:PORT, and SMTP_LOGIN is user:password@HOST if it needs a login. MAIL_FROM is the sender's address, and SITE_URL is where a mail's links lead. Nobody can join without mail, so to try a built server, set SMTP=log.
