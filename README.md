# Volunteer Phone Tree

A page that works out who should phone whom first, and what happens to the message when someone doesn't pick up. It has no server, and keeps its tree in the browser. It's written in Stet, whose pages are experimental, and has only been tried in Chromium.

    stet run --watch    # serves it at http://127.0.0.1:8080
    stet test           # needs Node 22.15 or later, and Chromium
    stet prove
    stet release        # writes the site to site/dist

## Using it

It opens on an example. Choose **Start your own tree**, and add each member with their languages, their hours and the calls that they'll make.

- **Outline** nests members under their callers, in calling order, and shows when each one hears. Drag someone to a new caller, or use **Edit**. **Play** shows the word spreading across the map.
- **Mark unreachable** reroutes a member's branch to backups, and says why anyone is cut off. **Weak spots** lists the people whose absence alone would cut someone off.
- **Timeline** and **Call list** show every call.
- **Cards** prints a card for each volunteer, with their calls, whom to alert and their backup duties.
- **File** saves or opens a tree. Undo takes back a change, until the page is reloaded or another tab changes the tree.

## Where the brief was silent

- An unanswered call counts toward what its caller offered, and takes as long as any other. Backup calls count too.
- Whoever gets no answer alerts the backups by texting them the name. That text isn't counted as a call, and takes no time.
- Nobody can be made the caller of someone whose hours never overlap theirs. Hours are the same every day, and go by the half hour.
- The starter can't be marked unreachable, since nobody is outside their branch. Use **Make starter** on someone else.
- A branch may be shared among several backups. The coordinator's choice goes first, and takes the calls that the rules allow. That choice lapses, with a notice, if the backup leaves or moves into the branch.
- If one unreachable member is below another, each has a rescue of their own. Someone outside the lower branch may be its backup, once they've heard.
- A backup waits until the call has gone unanswered, and fits backup calls around their regular ones. They phone in the order that reaches the last of those people and their branches soonest, and on a tie the one with the smallest sum of their hearing times.
- With several absences, a backup takes them one at a time, and fits each one's calls around those that they have already. Which absence goes first follows the order in which the rescues were found, so the other way round may be quicker. Like any caller, they order their calls as if everyone further down will answer. Rarely, the unanswered call can itself only come of a backup call that's waiting for it. Then backup calls go ahead singly, on the strength of an unanswered call further up, until the rest can wait their turn.
- A card plans for one absence at a time, numbers each duty's calls in the order for that absence, and tells a backup to stop at the number of calls that they offered. For several absences, mark them on the page. The cards are in English.

## The rules, and what's proved

These are proved of every tree, rerouting and schedule that the page can hold. Each edit, file and call goes through a check that refuses it otherwise.

| Rule | In site/src |
|-|-|
| Every member but the starter has exactly one regular caller, and following callers leads to the starter. | tree.stet |
| Nobody phones someone with whom they share no language, as a regular caller or as a backup. | tree.stet, relay.stet |
| Nobody has more calls than they offered, however many people are unreachable. | tree.stet, relay.stet |
| A backup, whether chosen or found, is never in the branch that they'd rescue. | tree.stet, relay.stet |
| Nobody is on two calls at once, or passes the message on before they have it. | schedule.stet |
| The whole of each call is within both people's hours. Which half hours a span such as 10 pm–6 am covers is only tested. | schedule.stet, hours.stet |

It's also proved that the check accepts every tree that keeps these rules and has overlapping hours, and that rerouting doesn't stop while a backup could still phone someone who is cut off. Finding the unreachable member whom that backup would stand in for is only tested. The proofs don't say that the code never panics.

**Only tested:**

- When everyone answers, everyone hears, and no other order reaches the last person sooner. That's compared with trying every order, on small random trees. For someone with more than six calls, the first ones are ordered by a rule of thumb.
- With one absence, no other order of a backup's calls reaches the last of those people and their branches sooner, or as soon with a smaller sum. That's compared with trying every order too, and the cards are compared with the calls. For a backup with more than six calls for one absence, the first ones are ordered by the same rule of thumb.
- An absence delays nobody outside its own branch, though two absent branches may have to share a backup's time. A backup waits until the call has gone unanswered.
- Which backup is picked. The page serves first whoever has the fewest possible backups, and doesn't go back on a choice. So when spare calls are scarce, another arrangement may reach more people, or reach them sooner.
- What edits do, how languages are respelled, saving, and all that's drawn or printed. The largest tree tested has 259 members.

## The code

The rules are plain functions in site/src: `tree` → `routing` (a `relay`) → `ordering` and `timing` (a `schedule`), joined up in `plan`. `state` saves the plan, and site/src/views draws it.

It uses Stet's look, tree_view, data_table, zoomable, undo, uploads, icons, avatar, dialog, toasts, tabs, menus, tooltips, shortcuts and combobox. It leaves out sortable, since the page orders the calls and tree_view does the dragging; panes, since the columns have to stack on a phone; and range_slider, since hours can run past midnight.
