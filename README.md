# Volunteer Phone Tree

When a food cooperative's freezer fails or a delivery comes early, volunteers spread the word by phone. This page helps their coordinator plan that. It works out who should phone whom first, when each person hears, and who takes over if someone doesn't pick up. Then it prints a card for each volunteer.

The page has no server, and keeps its tree in the browser. It's written in Stet, whose pages are experimental, and has only been tried in Chromium. To start it, you need Stet and Node 22.15 or later. Run this in the project's folder, and open http://127.0.0.1:8080.

    stet run --watch

## Your first tree

The page opens on an example, with the first call at 5:00 pm and 5 minutes to a call.

1. **Paste a list.** Choose **File** and then **Paste a list**, paste these lines, and choose **Preview**. The Calls column says how many calls each person will make.

   ```
   Name,Phone,Languages,Hours,Calls,Caller
   Ann,555-0101,English,any time,2,
   Bo,555-0102,English;Spanish,any time,1,Ann
   Cy,555-0103,English;Spanish,any time,2,Ann
   Di,555-0104,Spanish,5:30pm-9pm,0,Bo
   Ed,555-0105,English,any time,1,Cy
   ```

   The preview says "If everyone answers, the last person hears at 5:35 pm." and "5 added". Choose **Accept**.

2. **Read who hears when.** The **Outline** nests members under their callers, in calling order. Di hears last, since she isn't in until 5:30 pm.

   ```
                Calls     Hears
   Ann          2 of 2    5:00 pm
     1 Cy       1 of 2    5:05 pm
       1 Ed     0 of 1    5:10 pm
     2 Bo       1 of 1    5:10 pm
       1 Di               5:35 pm
   ```

3. **Mark someone.** Choose Bo, and switch on **Mark unreachable**. His details say "Cy phones Di.", and Di's row says "via Cy". The page now reaches 4 of 5, with 1 backup call and nobody cut off, and the last person still hears at 5:35 pm.

4. **Print the cards.** Choose **Cards** and then **Print**. There are five. Under her call to Bo, Ann's card says "No answer? Text their name to Cy (555-0103)." Cy's card says this:

   ```
   You hear from Ann (555-0101).
   Phone, in this order
     1. Ed 555-0105    English, any time
   If Bo doesn’t answer, also phone
     1. Di 555-0104    Spanish, 5:30 pm–9 pm
   Skip anyone who is outside their hours, and come back to them.
   Stop at 2 calls in all. Text any names left over to Ann (555-0101).
   Planned for a start at 5:00 pm.
   ```

To type members in one at a time, choose **Start your own tree** on the example. You can drag someone to a new caller, or choose **Edit**. **Timeline** and **Call list** show every call, and **Play** shows the word spreading across the map. **Weak spots** lists the people whose absence alone would cut someone off. **File** saves the tree to a file, or opens one.

The *starter* makes the first call. Someone's *branch* is themselves and everyone who regularly hears through them, and their *offer* is the most calls that they'll make. An *absence* is a member who doesn't pick up, and a *backup* makes calls in their place. Someone is *cut off* if they would pick up, but nobody phones them.

## How far you can rely on it

Stet's prover has shown that these four rules hold for every tree and every day that the page can work out, and for the cards that it deals. An edit, a file or a call that would break one is refused.

- Every member but the starter has exactly one regular caller, and following callers leads to the starter.
- Nobody phones someone with whom they share no language, and no card asks them to.
- Nobody has more regular and backup calls than they offered, however many people are unreachable.
- A backup, whether chosen or found, is never in the branch that they'd rescue, and no card has such a duty.

It's only tested that the order of the calls is the quickest, that the backups reach the most people, that a pasted list is read correctly, and that the screen and the paper show what was worked out.

Each subject below has its rules and its known limits, which the owner has chosen to leave. **A rule is only proved if it's listed as proved.** [Where the proofs stop](#where-the-proofs-stop) and [How the rest is tested](#how-the-rest-is-tested) have the detail.

## Members and edits

- Everyone needs a name of their own, a language and some hours. Hours are the same every day, and go by the half hour. Nobody can be made the caller of someone whose hours never overlap theirs.
- Two names, or two languages, are the same if they differ only in case, or in the number or kind of spaces between their words. That holds in the form, in a paste and in a file. A name is kept as it was typed.
- You can choose a member's backup in the form. That choice lapses, with a notice, if the backup leaves or moves into the branch.
- **Remove** finds new callers for a member's callees, trying that member's own caller first. It refuses if it finds none.
- **Undo** takes back a change, until the page is reloaded or another tab changes the tree.
- A half-filled form isn't kept. Escape drops it, and a reload drops that or a name for the tree that's still being typed.

**Proved** (tree.stet, edits.stet)

- The check of a tree accepts every one that keeps the four rules, as long as each caller and callee share some hours.
- No edit loses a member, or changes their name, number, languages, hours or offer, unless it's that member who is removed or edited.

**Known limits**

- Remove gives up after 200 dead ends, so it can refuse when everyone could be given a caller, even in a tree of nine. Moving one of the callees first may get round it.
- In the form, Enter takes the first language that's suggested, so Ga becomes Bengali. Tab keeps what was typed.
- The outline has no room for the names of people who are far down. They're cut short from about the 17th level in a wide window, and are gone from the 21st, or from the 16th on a phone.
- Very large trees freeze the page on every load. A chain of 200 took 7 seconds, mostly to list its weak spots. A chain of 400 took about 20, as did 600 members under four callers.

## The order and times of the calls

- Each caller phones in the order that reaches the last person soonest if everyone answers.
- An unanswered call takes as long as any other, and counts toward its caller's offer.

**Proved** (forecast.stet, timing.stet, schedule.stet, hours.stet)

- When everyone answers, everyone hears.
- Every regular and backup call is given a time, and the list of calls has each one once, from the earliest.
- Nobody is on two of those calls at once, or passes the message on before they have it.
- The whole of each of those calls is within both people's hours, including hours that run past midnight.

**Known limits**

- A seventh call can cost a day. If a caller has more than six calls, or a backup has more than six for one absence, a rule of thumb orders the first ones. It begins with whoever can be put off least, and may miss the best order.

## Absences and backups

Marking someone reroutes their branch to backups, and the page says why anyone is cut off. The starter can't be marked, since nobody is outside their branch, so use **Make starter** on someone else.

Several backups may share a branch. Reaching more people comes first, then the coordinator's choice, and then not keeping anyone waiting. Every view and the cards follow the same pick, which is made in three steps.

1. **A first pick starts at the top of the branch.** The chosen backup takes the calls that the rules allow, unless that would leave somebody else with no backup. They're kept from other branches only for the calls that theirs needs. Otherwise the page prefers someone who hears in good time, who is helping already, or who is nearby in the tree.
2. **If that cuts someone off, the page looks for backups who reach more people.** That may mean passing over someone to phone a larger branch below them. Of the ways that reach the most, it takes one that gives the chosen backup the most calls. With one absence, the search is exact for up to 12 people below it. For a larger branch, it tries about 100 of the nearest ways to pass people over, always including every single change, and goes on from the best for as long as that reaches more. So it may miss the very best.
3. **A backup call is handed over if another backup could start it an hour or more sooner.** That's someone who has heard and has a call to spare, and could make it after the unanswered call, within both people's hours, without moving their other calls. It goes to whoever can start it soonest, and on a tie to the nearest in the tree. Of several late calls, the first to go is the one that saves the most waiting, counting everyone in its branch. A chosen backup keeps their calls, however late. With one absence, a pick that keeps nobody waiting stands, and a handover leaves the same people reached.

A backup waits until the call has gone unanswered, and fits backup calls around their regular ones. They phone in the order that reaches the last of those people and their branches soonest, and on a tie the one with the smallest sum of hearing times. After a handover, the backups put their calls in order again. Very rarely, a call would be late in either backup's best order. Then the hour comes first, and they keep the order that they had, with that call fitted in.

An absence delays nobody outside its own branch, though two absent branches may have to share a backup's time or spare calls.

**Proved** (forecast.stet, relay.stet, routing.stet, reach.stet, handover.stet, schedule.stet)

- Anyone but the starter who has no absence above them is phoned by their regular caller.
- Someone is only cut off below an absence, and only if everyone outside that branch who has the message and could talk to them has used up their offer.
- Step 2 leaves the first pick as it is, or else reaches more people.
- With one person marked, step 3 leaves no call that should have been handed over.
- A backup doesn't phone until a call has gone unanswered, to the member whom they stand in for or to someone above that member. If no other absence is above, it's the call to that member.

**Known limits**

- Someone can wait overnight although the backups could have reached them at once. The page never has a backup pass one call along to make room for another, or two backups trade callees.

### Several absences

- Each absence gets the same three steps, even one that's below another. Someone outside the lower branch may be its backup, once they've heard.
- A backup takes the absences one at a time, and fits each one's calls around those that they have already. Like any caller, they order their calls as if everyone further down will answer.
- A backup waits for the nearest unanswered call above the person whom they phone. Rarely, that call can itself only come of a backup call that's waiting for it. Then backup calls go ahead singly, on the strength of an unanswered call further up, until the rest can wait their turn.
- A handover is dropped if it would lose anybody, or if it keeps being undone.
- However many callers are marked, the day is first planned without the marks on people who have no regular calls and no absence above them. That day stands unless one of them would be a backup. So if only people who make no calls are marked, no call or time changes.
- Marking people who are cut off may reach more, and may change who phones whom, and when. The backups are picked afresh, but if that would undo the rescue of the one absence above them, its calls are kept and added to.
- A second absence in another branch costs no more people than its own branch, unless it takes a backup away.

**Proved** (handover.stet, marks.stet)

- With several absences, handovers lose nobody, since each one is checked for that before it's made.
- With one regular caller marked, marking any people outside that branch who make no calls that day changes no call or time.
- With one regular caller marked, marking any people who are cut off, with or without such outsiders, loses nobody else who was reached.

**Known limits**

- The day needn't be the best possible, and other backups may reach more people. A backup takes the absences in the order that their rescues were found, though the other way round may be quicker.
- A chosen backup's spare call may go unused. For example, they may be passed over if they haven't been rescued yet, or if they were chosen for someone who was cut off and then marked.
- Where several marks each affect a rescue, one more mark may change a call that it has no part in, or lose someone who was reached.

## Cards

A card has its owner's regular calls and their backup duties, in English. It says which start time its order and backups were planned for. Marks don't change the cards.

- Each duty is planned for one absence, and its calls are numbered in the order for that absence. Several duties together may not fit the owner's offer, so the card tells them to stop at it, counting any report. For several absences, mark them on the page.
- The starter's card names just those whom each absence would cut off, however far down they are.
- Under each regular or backup call, a card says "No answer? Text their name to …". It names everyone who has a duty for the person phoned, who may be many, and the starter if that absence cuts someone off. It names nobody twice, and never the card's owner. With nothing to say, there's no line.
- Under a backup call, that line leaves out the member whom the duty stands in for, and anyone whom their absence cuts off. If one of those has a duty for the person phoned, the starter is named instead. The starter's own card then says "Mark both on the page.", after any names.
- A text isn't counted as a call, and takes no time. It needs no shared language, and may go at any hour.

**Proved** (card.stet, rescues.stet)

- Every member but the starter is a regular call on their caller's card, once, and on no other. Those calls are in the order of the day when everyone answers.
- A card's regular calls, its report and any one of its duties fit its owner's offer.
- Every "No answer?" line names the backups as described above. Under a backup call, it also keeps the rules about the starter and about who is left out.
- Each of an absent member's regular callees is on a backup's card, or is named as cut off on the starter's. If one is cut off, the starter is texted, unless they made the call.

**Known limits**

- A card says to skip anyone who is outside their hours, even in the rare plan that waits for them. Someone below them may then hear a day later than the page says.
- The cards, and ties between reporters, go by character code. So "de Vries" and "Émile" come after "Zed".
- On a card, a language that's written in Arabic script lands in the middle of the hours.

### Reports

Someone near the end of each branch phones the starter when they've finished, and repeats the message. A branch here is that of one of the starter's regular callees. The reporter's card gives the starter's number and hours, and the starter's has a list headed **Expect a call back**. Reports are only on the cards, aren't saved, and change no regular call or hearing time.

**Proved** (reports.stet, card.stet)

- The starter's card, and no other, lists each branch once, in calling order. A card asks for a report just when that list expects one from its owner.
- A branch has one reporter at most, who belongs to it and isn't a regular call of the starter's. They share a language and some hours with the starter, and have a call to spare after their regular calls and their longest backup duty.
- Of those who could report, it's whoever hears last from the current start if everyone answers, and the list has that time. On a tie it's whoever is further down the tree, and then the first by name. No report is due only if nobody could.
- Picking a reporter changes nobody's backup duties.

**Known limits**

- A report is given no time, so it may clash with another call or fall outside someone's hours. It can be due after the starter has gone out, and the card doesn't say so.
- If nobody below a branch's head has a call to spare, the starter's card says that no report is due, but not why. That's likely if a pasted list leaves their Calls empty.

## Pasting a list

**Paste a list** is in the File menu and on the empty page. It adds to the tree, unless that's still the example. Then it starts a new one, which keeps the times, and any name that you gave it.

### How the list is read

- The first line has the headings, in any order and any case. They are Name, Phone, Languages, Hours, Calls and Caller. Only Name is required, and other columns are ignored. Tabs separate the cells if that line has one, and otherwise commas do.
- A line whose cells are all empty is skipped, and a row may stop short. A row with more cells than there are headings is a problem, and so is a heading such as Calls that's used twice.
- Cells may be quoted, and may then run over several lines. The page can't tell an address from rows that lie between two stray quotes, so those rows aren't read. The preview names the lines, as in "Lines 2 to 3 were read as one row, Ann’s." A quote that isn't closed is a problem, and hides the problems below it.
- A quote mark that opens a cell, and has only a separator or the line's end after it, spaces aside, is taken for a ditto mark. That's a problem, even in a column that's ignored. So a quoted cell can't begin with a separator or a line break.
- Commas or semicolons separate several languages or spans of hours. A language that's new to the page is spelled as the list first has it.
- Hours are `any time`, or like `9 am-5:30pm` or `09:00-17:30`, and `24:00` is midnight. The page doesn't guess, so a time without am or pm needs two digits for its hour, which rules out `9-5` and `9:00-5:00`. Beside a time that has am or pm, it can't be from 10:00 to 12:30, which rules out `6pm-11:00`.

**Known limits**

- `06:00-09:00 pm` is read as 6 am–9 pm, and `9 am-05:00` as 9 am–5 am. The preview shows what was read.

### What a paste does

- A row with a member's name updates them, and an empty cell leaves that detail alone. It doesn't respell their name, so `ann` updates Ann. A newcomer needs a language, and their other empty cells mean no number, any time and no calls.
- Caller names anyone in the tree or the list. In a new tree, the first row without one starts. Otherwise a paste can't change who starts.
- Any problem stops the whole paste, and the text stays to be corrected until you close the dialog. Unreadable cells, repeated names and unknown callers are listed together, by line. Once every cell can be read, the rows are judged together by the tree's rules, even in a branch that would be left out. Leaving out someone who is in the tree now is a problem too.
- A preview comes first. Its times are for when everyone answers, and if there are marks, it also says how the day would go with them. Accepting it is one step for Undo. If another tab has changed the plan by then, you get a new preview instead.

**Proved** (paste.stet, merging.stet)

- Unless it replaces the example, a paste removes no member, and keeps the tree's name, times and marks. A member changes only as their row says, or by losing a backup who is now in their branch.
- Each row that was read is in the pasted tree just as it was read, or is named as left out. Nobody else is added.
- A preview lists just the people who are added and the details that change. Accepting it gives the very plan that it holds, or changes nothing if the plan is no longer the one that it was made for.

**Known limits**

- If the names are in Arabic script, the preview draws a change backwards, with its arrow from the new caller to the old.

### How callers are found

The page places each newcomer who has no Caller, with any branch that the list gives them. It moves nobody else, and assumes that everyone answers. The same list and plan always give the same tree. In Chromium, a preview of 200 rows took about a second, and accepting it usually took less.

1. **It gets the most people into the tree.** A branch that holds someone who is in the tree now comes before any other. Then those who bring spare calls are placed, each with whoever can phone them soonest. Anyone left over may take another newcomer's place, if that one can be moved on in the same way. With up to 8 to place, it also tries every way, so that's exact.
2. **It aims for the last person to hear soonest,** and then for the smallest sum of hearing times. It moves a few newcomers at a time, picked at random from a fixed seed, and keeps each try that's no worse. That may get more people in, too. In a new tree with no Callers, where all share a language and any time suits, no tree finishes sooner.
3. **It names whoever is left out,** with their branch and the reason. A row that has a Caller is only left out along with that caller.

**Proved** (paste.stet, merging.stet)

- A newcomer with no Caller is only left out if everyone in the pasted tree who could talk to them has used up their offer.

**Known limits**

- With more than 8 to place, a paste can leave out people who would fit. Each search for room moves a newcomer at most once, and those searches stop after 20 million steps in all.
- The times needn't be the best possible. Step 2 stops after 400 tries for each person to place, or another 20 million steps.

## Saving and opening

- A tree still counts as the example if only its name, times or marks were changed, and is then replaced without asking.
- A file's languages are respelled as the form does. If a member's details wouldn't pass the form, the file is refused with the reason.
- A tree that the browser has saved isn't held to the form's checks again, so an old one that fails them still opens, and can be mended. If it spells a language in two ways, the first is used for everyone.

**Proved** (plan_file.stet, entry.stet)

- Everyone in a file that opens has a language, some hours and a name of their own.

**Known limits**

- Stet's guide says that a browser that's killed can lose its last minute of saves, and the page doesn't guard against that.

## Where the proofs stop

- They're about what the page works out, and not what's drawn, printed or saved.
- It's only tested that the cards have the same backups as the page. So it isn't proved that the cards cut nobody off needlessly, or keep nobody waiting an hour.
- The rule about who is cut off would still let offers be used up badly. That handovers for one absence lose nobody is only tested.
- The two rules about further marks compare the day with the one that's worked out for the first mark alone. That the page shows that very day for one mark is only tested.
- The rules about pasting begin once the text has been read. Splitting it into rows and cells, and telling whom a row is about, are only tested. So is that no line vanishes unreported, and which names count as the same.
- The search for newcomers' callers isn't proved. The tree that it proposes is checked on every paste, and the page would stop with an error sooner than break a rule.
- They don't rule out the page hanging, or stopping with an error, as it might on a very long chain. The first pick of backups and the search for better ones are proved to finish, apart from their estimate of a delay. Giving calls their times is proved always to have a next call to book, but not to finish. Handing over late calls isn't proved to finish either.
- They rely on Stet's libraries, and most of them assume that some library code which nobody has proved works as its authors say.

## How the rest is tested

Most of the other rules are tested on worked examples, many of them by reading the page back. The largest tree tested has 259 members. These are also tried on small random trees and lists.

- The order of a caller's calls, and of a backup's for one absence, is compared with trying every order. The rule of thumb misses nobody on lists where everyone is in at first and some order catches them all.
- For one absence with up to 12 people below it, the number reached is compared with trying every choice of backups. So is the number of calls that the chosen backup is then given, on smaller branches.
- With one absence, volunteers who follow only their cards make just the calls that the page shows. Nobody is texted twice or for nothing, and the starter is told to mark both only if a backup is out of reach.
- With up to 8 newcomers to place, the number who get in is compared with trying every choice of callers. So is finishing soonest where anyone can phone anyone, for up to 10 people, and lists of 200 are compared with phoning the largest offers first. A good list is still accepted with its rows in another order.
- Remove is compared with trying every choice of new callers.
- Two people who share some hours get a time for their call within a day, if the caller has no other calls.
- A tree comes back from a file unchanged.

## The code

    stet test       # runs the tests, and needs Chromium
    stet prove      # proves the claims
    stet release    # writes the site to site/dist

The rules are plain functions in site/src, each module has its tests beside it, and site/src/views draws the page. Lemmas are in site/src/proofs, and proofs/found has the proofs that took a long search.

| Job | Where it's done |
|-|-|
| What the coordinator enters | `plan` holds a `tree`, the times and the marks. `entry` checks the form, and `edits` changes the tree. |
| Planning the day | Start at `forecast`. It asks `days` for the usual day, and `marks` for the day with the marks, which keeps a further mark from undoing a rescue. |
| Planning one set of absences | `days.rerouted` has `routing` and `reach` pick the callers, which make a `relay`. `timing` and `ordering` give the calls their times, which makes a `schedule`, and `handover` moves the late ones. `matching` says whether the spare calls go round. |
| Cards | `rescues` tries each absence alone, `reports` picks the reporters, and `card` deals the cards. |
| Pasting | `paste` joins the steps up. `sheet`, `written_hours` and `member_list` read the text, `list_problems` words its problems, and `merging` applies the rows. `placing` proposes callers, by working on a `sketch` with `fullest` and `improving`. |
| Saving | `state` saves the plan in the browser, `stored_plan` reads it back, and `plan_file` reads one from a file. |

The page uses Stet's look, tree_view, data_table, code_view, zoomable, undo, uploads, icons, avatar, dialog, toasts, tabs, menus, tooltips, shortcuts and combobox. It leaves out sortable, since the page orders the calls and tree_view does the dragging; panes, since the columns have to stack on a phone; diff_view, since a preview's changes are to members' details and not to lines of text; and range_slider, since hours can run past midnight.
