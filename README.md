# Volunteer Phone Tree

A page that works out who should phone whom first, and what happens to the message when someone doesn't pick up. It has no server, and keeps its tree in the browser. It's written in Stet, whose pages are experimental, and has only been tried in Chromium.

    stet run --watch    # serves it at http://127.0.0.1:8080
    stet test           # needs Node 22.15 or later, and Chromium
    stet prove
    stet release        # writes the site to site/dist

## Using it

It opens on an example. Choose **Start your own tree**, and add each member with their languages, their hours and the calls that they'll make.

- **Outline** nests members under their callers, in calling order, and shows when each one hears. Drag someone to a new caller, or use **Edit**. **Play** shows the word spreading across the map.
- **Mark unreachable** reroutes a member's branch to backups, and says why anyone is cut off. **Weak spots** lists the people whose absence alone would cut someone off.
- **Timeline** and **Call list** show every call.
- **Cards** prints a card for each volunteer, with their calls, whom to alert and their backup duties. The starter's also says whom each absence would cut off, and who will phone back from each branch. Each says which start it was planned for, since its order and backups depend on that.
- **File** saves or opens a tree, or pastes a list of members from a spreadsheet. Undo takes back a change, until the page is reloaded or another tab changes the tree.

## Pasting a list

**Paste a list** is in the File menu and on the empty page. Over the untouched example it starts a new tree, and otherwise it adds to this one.

    Name,Phone,Languages,Hours,Calls,Caller
    Ann,555-0101,English,any time,2,
    Bo,555-0102,"English, Spanish",9 am-11 am; 17:30-23:00,1,Ann

- The first line has the headings, in any order and any case. Only Name is required, and other columns are ignored. Tabs separate the cells if that line has one, and otherwise commas do. Cells may be quoted, and blank lines are skipped.
- A quote mark that opens a cell, and has only a separator or the line's end after it, spaces aside, is taken for a ditto mark. That's a problem, even in a column that's ignored. So a quoted cell can't begin with a separator or a line break.
- Other quoted cells may run over several lines. The page can't tell an address from rows that lie between two stray quotes, so those rows aren't read. The preview then names the row's member and its lines, as in "Lines 2 to 3 were read as one row, Ann’s."
- Commas or semicolons separate several languages or spans of hours. Hours are `any time`, or like `9 am-5:30pm` or `09:00-17:30`. The page doesn't guess at `9-5` or `9:00-5:00`.
- Names and languages are matched as in the form. A row with a member's name updates them, and an empty cell leaves that detail alone. A newcomer needs a language, and their other empty cells mean no number, any time and no calls.
- Caller names anyone in the tree or the list. In a new tree, the first row without one starts. Rows are judged together.
- **Problems stop the whole paste,** and the text stays to be corrected. Unreadable cells, repeated names and unknown callers are listed together, by line. Rows that break the tree's rules are a problem too, and so is leaving out someone who is in the tree now.
- **A preview comes first,** and accepting it is one step for Undo. It does just what the preview showed. No member is removed, or changed except as their row says or by a lapsed backup. Marks stay.

### How callers are found

The page places each newcomer who has no Caller, with any branch that the list gives them. It moves nobody else, and assumes that everyone answers. The same list and plan always give the same tree.

1. It gets the most people into the tree. A branch that holds someone who is in the tree now comes before any other, since leaving it out would stop the paste.
   - Those who bring spare calls are placed first, each with whoever can phone them soonest. Anyone left over may take another newcomer's place, if that one can be moved on in the same way.
   - With up to 8 to place, it also tries every way, so that's exact.
   - With more, each search for room moves a newcomer at most once, and those searches stop after 20 million steps in all. So it may miss a way to fit more in.
2. It then aims for the last person to hear soonest, and then for the smallest sum of hearing times. It moves a few newcomers at a time, picked at random from a fixed seed, and keeps each try that's no worse. That may get more people in, too. It stops after 400 tries for each person to place, or another 20 million steps, so the times needn't be the best possible. But in a new tree with no Callers, where all share a language and any time suits, no tree finishes sooner.
3. Whoever can't be placed is named as left out, with their branch. Nobody who needs a caller is left out while someone in the tree could still phone them.

In Chromium, a preview of 200 rows took about a second, and accepting it took less. The exception was a single chain of 200, where the page then took 7 seconds, mostly to list its weak spots.

### Where the ticket was silent

- The example counts as untouched if only its name, times or marks were changed. The new tree keeps the times, and a name that you gave it.
- A row doesn't respell a member's name, so `ann` updates Ann. A language that's new to the page is spelled as the list first has it.
- A time without am or pm needs two digits for its hour. Beside a time that has am or pm, it can't be from 10:00 to 12:30, since `6pm-11:00` would be a guess. `24:00` is midnight.
- A line whose cells are all empty is blank, and a row may stop short. A row with more cells than there are headings is a problem, and so is a heading such as Calls that's used twice. A quote that isn't closed hides the problems below it.
- The tree's rules are checked once every cell can be read, and apply to a branch that would be left out too. A paste can't change who starts.
- The preview's times are for when everyone answers. If there are marks, it also says how the day would go with them.
- If another tab changes the plan before you accept, nothing is pasted, and you get a new preview. Closing the dialog drops the text.

## How backups are picked

Reaching more people comes first, then the coordinator's choice, and then not keeping anyone waiting. Regular calls never change. Every view and the cards follow the same pick.

1. **A first pick** starts at the top of the branch. The coordinator's choice goes first, and takes the calls that the rules allow, unless that would leave somebody else with no backup. Otherwise it prefers someone who hears in good time, who is helping already, or who is nearby in the tree.
2. **If that cuts someone off,** the page looks for backups who reach more people, which may mean passing over someone to phone a larger branch below them. The first pick stands unless more are reached. Of the ways that reach the most, it takes one that gives the chosen backup the most calls.
   - With one absence, that's exact for up to 12 people below it.
   - For a larger branch, it tries about 100 of the nearest ways to pass people over, always including every single change. It goes on from the best for as long as that reaches more people. So it may miss the very best, but never reaches fewer than the first pick.
3. **A backup call is handed over** if another backup could start it an hour or more sooner. That's someone who has heard and has a call to spare, and could make it after the unanswered call, within both people's hours, without moving their other calls. A chosen backup keeps their calls, however late.
   - It goes to whoever can start it soonest, and on a tie to the nearest in the tree. If several calls are late, the first to be handed over is the one that saves the most waiting, counting everyone in its branch.
   - The backups then put their calls in order again. Very rarely, a call would be late in either backup's best order. Then the hour comes first, and the backups keep the order that they had, with that call fitted in.
   - One backup's late calls may go to many people, so a card may name many to text. Two backups never trade callees.

With several absences, each gets the same search and the same handovers. The result needn't be the best possible: other backups may reach more people, a chosen backup who hasn't been rescued yet may be passed over, and a handover is dropped if it would cut someone off or keeps being undone.

- **With one member marked, marking people outside that branch who make no calls changes no other call or time.** The day is first planned without the marks on outsiders who have no regular calls, and it stands unless one of them would be a backup.
- **With one member marked, marking people who are cut off loses nobody who was reached.** It may reach more, and may change who phones whom, and when. The backups are picked afresh, but if that would lose someone, the earlier calls are kept and added to. A backup who was chosen for one of those who were cut off may then be passed over.
- **Where several marks each affect a rescue,** those two rules needn't hold. One more mark may then change a call that it has no part in, or lose someone who was reached.

## When a call goes unanswered

Under each regular or backup call, a card says "No answer? Text their name to …". It names everyone who has a duty for the person phoned, and the starter if that person's absence cuts someone off. It never names the card's owner, and with nothing to say there's no line.

A backup call's line never names the member whom the duty stands in for, or anyone whom that member's absence cuts off. If one of those has a duty for the person phoned, the starter is named instead, once. The starter's own card then says "Mark both on the page.", after any names.

## How reporters are picked

Someone near the end of each branch phones the starter when they've finished, and repeats the message. A branch here is one of the starter's regular callees, with everyone below them. The reporter's card gives the starter's number and hours, and the starter's has **Expect a call back**, with a line for each branch in calling order.

1. The reporter is one of those below, so never someone whom the starter phones as a regular call.
2. A report is a call, so it's held to the same rules as any other. The reporter shares a language and some hours with the starter, and has a call to spare after their regular calls and their longest backup duty.
3. Of those people, it's whoever hears last when everyone answers, from the current start. On a tie it's whoever is further down the tree, and then the first by name, in the order of the cards.
4. If there's nobody, the starter's card says that no report is due for that branch.

Reports are only on the cards. They're given no time, nothing is saved for them, and they change no hearing time, regular call or backup duty. Marks don't change them. Several absences at once could use up a reporter's offer, so their card tells them to stop at it, counting the call back.

## Where the brief was silent

- An unanswered call counts toward what its caller offered, and takes as long as any other. Backup calls count too.
- Whoever gets no answer alerts the backups by texting them the name. That text isn't counted as a call, and takes no time. It's only a name, so it needs no shared language and may go at any hour.
- Nobody can be made the caller of someone whose hours never overlap theirs. Hours are the same every day, and go by the half hour.
- The starter can't be marked unreachable, since nobody is outside their branch. Use **Make starter** on someone else.
- A branch may be shared among several backups. A chosen backup is kept from other branches only for the calls that theirs needs. That choice lapses, with a notice, if the backup leaves or moves into the branch.
- If one unreachable member is below another, each has a rescue of their own. Someone outside the lower branch may be its backup, once they've heard.
- A backup waits until the call has gone unanswered, with the rare exception in the next point, and fits backup calls around their regular ones. They phone in the order that reaches the last of those people and their branches soonest, and on a tie the one with the smallest sum of their hearing times.
- With several absences, a backup takes them one at a time, and fits each one's calls around those that they have already. Which absence goes first follows the order in which the rescues were found, so the other way round may be quicker. Like any caller, they order their calls as if everyone further down will answer. Rarely, the unanswered call can itself only come of a backup call that's waiting for it. Then backup calls go ahead singly, on the strength of an unanswered call further up, until the rest can wait their turn.
- Each duty on a card is planned for one absence, and its calls are numbered in the order for that absence. A card tells a backup to stop at the number of calls that they offered. For several absences, mark them on the page. The cards are in English.
- **Remove** finds new callers for a member's callees, trying that member's own caller first. It refuses if it finds none, or after 200 dead ends.
- A half-filled form isn't kept: Escape drops it, and a reload drops that or a name for the tree that's still being typed. The example is replaced without asking if only its name or times were changed. Stet's guide says that a browser that's killed can lose its last minute of saves, and the page doesn't guard against that.
- Two names are the same if they differ only in case, or in how many spaces separate their words, or in the kind of space. So are two languages. That holds in the form, in a paste and in a file. A name is kept as it was typed.
- Everyone needs a name of their own, a language and some hours. A file that breaks that is refused with the reason, and its languages are respelled as the form does. A tree that the browser has saved isn't checked for that again, so one that came from such a file in the past still opens, and can be mended. If it spells a language in two ways, the first is used for everyone.

## Known limits

The owner has chosen to leave these as they are. REVIEWS.md says how each was found.

- **Someone can wait overnight although the backups could have reached them at once,** if that would take one backup passing a call along to another.
- **A seventh call can cost a day,** since a list of more than six is begun by a rule of thumb.
- **A card says to skip anyone who is outside their hours,** even in the rare plan that waits for them. Someone below them may then hear a day later than the page says.
- **A report can be due after the starter has gone out,** and the card doesn't say so.
- **A branch has no report if nobody below its head has a call to spare,** and the starter's card doesn't say why. A pasted newcomer with an empty Calls cell offers none.
- **With two absences, a chosen backup's spare call may go unused.**
- **Remove can refuse when everyone could be given a caller,** even in a tree of nine, since it gives up after 200 dead ends. Moving one of the callees first may get round it.
- **With more than 8 to place, a paste can leave out people who would fit.**
- **`06:00-09:00 pm` is read as 6 am–9 pm,** and `9 am-05:00` as 9 am–5 am. The preview shows what was read.
- **In the form, Enter takes the first language that's suggested,** so Ga becomes Bengali. Tab keeps what was typed.
- **With Arabic script, the preview draws a change backwards,** with its arrow from the new caller to the old. On a card, a language in that script lands in the middle of the hours.
- **The outline has no room for the names of people who are far down.** They're cut short from about the 17th level in a wide window, and are gone from the 21st, or from the 16th on a phone.
- **Very large trees freeze the page on every load.** A chain of 400 took about 20 seconds, and so did 600 members under four callers.

## The rules, and what's proved

The brief's rules are proved of every tree, rerouting and schedule that the page can hold, and of the cards that it deals. An edit, file or call that would break one is refused. That check is proved to accept every tree that keeps them, as long as each caller and callee share some hours.

| Rule | In site/src |
|-|-|
| Every member but the starter has exactly one regular caller, and following callers leads to the starter. They're a regular call on that caller's card, once, and on no other. | tree.stet, card.stet |
| Nobody phones someone with whom they share no language, as a regular caller or as a backup. No card asks them to, even to report. | tree.stet, relay.stet, card.stet |
| Nobody has more regular and backup calls than they offered, however many people are unreachable. A card's regular calls, its report and any one of its duties fit that offer, though several duties together may not. | tree.stet, relay.stet, card.stet |
| A backup, whether chosen or found, is never in the branch that they'd rescue. No card has a duty for a branch that its owner is in. | tree.stet, relay.stet, card.stet |

**Also proved.** In these rules, a call is a regular or a backup call. A report is given no time, so it may fall outside someone's hours, or clash with another call.

| Rule | In site/src |
|-|-|
| When everyone answers, everyone hears. | plan.stet |
| Anyone but the starter who has no absence above them is phoned by their regular caller. | relay.stet, routing.stet |
| Someone who would pick up is only cut off below an absence, and only if everyone outside that branch who has the message and could talk to them has used up their offer. | plan.stet, routing.stet |
| The search for better backups leaves the first pick as it is, or else reaches more people. With several absences, a handover is checked to lose nobody before it's made. With one, that's only tested. | reach.stet, handover.stet |
| With one person marked, nobody waits an hour or more for a backup call that another backup had the time and a spare call to make, unless the coordinator chose their backup. | plan.stet, handover.stet, schedule.stet |
| With one regular caller marked, marking any people outside that branch who make no calls that day changes no call or time. | marks.stet |
| With one regular caller marked, marking any people who are cut off, with or without such outsiders, loses nobody else who was reached. | marks.stet |
| Every call is given a time, and the list of calls has each one once, from the earliest. | timing.stet, schedule.stet |
| Nobody is on two calls at once, or passes the message on before they have it. | schedule.stet |
| The whole of each call is within both people's hours, including those that run past midnight. | schedule.stet, hours.stet |
| A backup doesn't phone until a call has gone unanswered, to the member whom they stand in for or to someone above that member. If no other absence is above, it's the call to that member. | schedule.stet |
| A card's regular calls are in the order of the day when everyone answers. | card.stet |
| Whoever gets no answer to a regular call is told to text every other backup for that absence. | card.stet |
| So is whoever gets no answer to a backup call, and to text the starter if that absence cuts someone off. They're never told to text themselves, the member whom they stand in for, or anyone who is listed as cut off without that member. If one of those is a backup, the starter is texted, or marks both. | card.stet |
| Each of an absent member's regular callees is on a backup's card, or is named as cut off on the starter's. If one is cut off, the starter is texted too, unless they made the call. Naming those further down is only tested. | card.stet, rescues.stet |
| The starter's card, and no other, lists each branch once, in calling order. A card asks for a report just when that list expects one from its owner. | card.stet, reports.stet |
| Each branch has one reporter at most, who belongs to it and isn't a regular call of the starter's. Their time is when they hear if everyone answers. | card.stet, reports.stet |
| A branch's reporter is the last to hear of those who could report, with ties going by depth and then by name. No report is due only if nobody could. That names go in the order of the cards is only tested. | reports.stet |
| Picking a reporter changes nobody's backup duties. | card.stet |
| Everyone in a file that opens has a language, some hours and a name of their own. | plan_file.stet, entry.stet |
| No edit loses a member, or changes their name, number, languages, hours or offer, unless it's that member who is removed or edited. | edits.stet |
| Unless it replaces the example, a paste removes no member, and keeps the tree's name, times and marks. A member changes only as their row says, or by losing a backup who is now in their branch. | paste.stet, merging.stet |
| Each row that was read is in the pasted tree just as it was read, or is named as left out. Nobody else is added. | paste.stet |
| A newcomer with no Caller is only left out if everyone in the pasted tree who could talk to them has used up their offer. | paste.stet, merging.stet |
| A preview lists just the people who are added and the details that change. Accepting it gives the very plan that it holds, or changes nothing if the plan is no longer the one that it was made for. | paste.stet |

**Where the proofs stop:**

- They're about what the page works out, and not what's drawn or printed.
- The cards are proved to keep the rules, but that they have the same backups as the page is only tested. So it isn't proved that the cards cut nobody off needlessly, or keep nobody waiting an hour.
- The rules about pasting begin once the text has been read. Splitting it into rows and cells, and telling whom a row is about, are only tested. So is that no line vanishes: it's blank, or is in a row whose lines the preview accounts for, or the paste has a problem.
- The two rules about further marks compare the day with the one that's worked out for the first mark alone. That the page shows that very day for one mark is only tested.
- They rely on Stet's libraries, and most of them assume that some library code which nobody has proved works as its authors say.
- They don't rule out the page hanging, or stopping with an error, as it might on a very long chain. The first pick of backups and the search for better ones are proved to finish, apart from their estimate of a delay. Giving calls their times is proved always to have a next call to book, but not to finish. Handing over late calls isn't proved to finish either.
- The search for newcomers' callers isn't proved. The tree that it proposes is checked on every paste, and the page would stop with an error sooner than break a rule.

**Only tested:**

- When everyone answers, no other order reaches the last person sooner. That's compared with trying every order, on small random trees. For someone with more than six calls, the first ones are ordered by a rule of thumb, which begins with whoever can be put off least. That's tested to miss nobody on lists where everyone is in at first and some order catches them all, and can be slower than the best order.
- With one absence, no other order of a backup's calls reaches the last of those people and their branches sooner, or as soon with a smaller sum. That's compared with trying every order too. The exception is the very rare call that would be late in either backup's best order. For a backup with more than six calls for one absence, the first ones are ordered by the same rule of thumb.
- With one absence, volunteers who follow only their cards make just the calls that the page shows, and each duty is in the page's order. Nobody is texted for nothing, and the starter's card names just those who are cut off, however far down.
- A backup who gets no answer texts nobody twice or for nothing, and the starter is told to mark both only if a backup is out of reach.
- An absence delays nobody outside its own branch, though two absent branches may have to share a backup's time or spare calls.
- With one absence below another, a backup waits for the nearest unanswered call above the person whom they phone. The exception is when that call can only come of a backup call that's waiting. Then just the proved rule holds, that some call above has gone unanswered.
- With one absence and up to 12 people below it, no other choice of backups reaches more people. That's compared with trying every choice, as is the number of calls that the chosen backup is then given. The proved rules are weaker, and would let offers be used up badly.
- With one absence, a pick that keeps nobody waiting stands. Otherwise the same people are reached, and a chosen backup keeps their calls.
- Marks on people who make no calls change no call or time if nobody else is marked.
- A second absence in another branch costs no more people than its own branch, unless it takes a backup away.
- Which backup is picked otherwise. Another arrangement may reach people sooner, such as one in which two backups with no calls to spare trade callees.
- With up to 8 newcomers to place, no other choice of callers gets more people in. That's compared with trying every choice. So is finishing soonest where anyone can phone anyone, for up to 10 people, and lists of 200 are compared with phoning the largest offers first.
- How a list is read, which problems it has, that a good one is accepted whatever the order of its rows, that a row with a Caller is only left out along with that caller, and the reasons given. So are the times that the search reaches, and that a paste is one step for Undo.
- Two people who share some hours get a time for their call within a day, if the caller has no other calls.
- On small random trees, a member can be removed just when their callees can all be given new callers. That isn't so of every small tree (see Known limits).
- The rest of what edits do, the reason given for someone being cut off, which names count as the same, how languages are respelled, that a good file opens and a saved one is unchanged, saving in the browser, and all that's drawn or printed. The largest tree tested has 259 members.

## The code

The rules are plain functions in site/src: `tree` → `routing` and `reach` (a `relay`) → `ordering`, `timing` and `handover` (a `schedule`), joined up in `plan`. `marks` keeps a further mark from undoing a rescue. `matching` tells `routing`, `reach`, `edits` and `fullest` whether the spare calls go round. `rescues` tries each absence alone, `reports` then picks the reporters, and `card` deals the cards from those. Nothing else reads the reports, so they can't change a time or a call. `state` saves the plan, `plan_file` reads one from a file, and site/src/views draws it. A paste goes `sheet` and `written_hours` → `member_list` → `merging`, joined up in `paste`. `placing` proposes its callers, by working on a `sketch` with `fullest` and `improving`. Helper lemmas are in site/src/proofs, and proofs/found has the proofs that took a long search.

It uses Stet's look, tree_view, data_table, code_view, zoomable, undo, uploads, icons, avatar, dialog, toasts, tabs, menus, tooltips, shortcuts and combobox. It leaves out sortable, since the page orders the calls and tree_view does the dragging; panes, since the columns have to stack on a phone; diff_view, since a preview's changes are to members' details and not to lines of text; and range_slider, since hours can run past midnight.
