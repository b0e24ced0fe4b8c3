# Reviews

Bugs 1, 2, 3 and 6 have since been fixed, and a backup call has its "No answer?" line. README.md gives the other findings as known limits.

## 2027-01-08, of 97aeda7

Four bugs, each seen on the built page in Chromium. To see one, open the page on its example, choose **File**, **Paste a list**, paste the list and accept it. The first call is at 5:00 pm, and calls take 5 minutes.

### 1. Marking someone who is already cut off undoes another rescue

    Name,Languages,Hours,Calls,Caller
    Ann,English;Spanish,,3,
    Bo,English;Twi,,2,Ann
    Cy,Twi,,1,Bo
    Di,English,,1,Bo
    Ed,Twi;English,,1,Cy
    Flo,English;Spanish,,1,Ed
    Gus,English,,1,Ann
    Hal,Spanish,,1,Ann
    Ivy,English,,0,Flo
    Jo,English,,0,Di

Mark Bo unreachable. Gus phones Di, Hal phones Flo, and 7 of 10 are reached. Cy and Ed are cut off. Now mark Cy too.

- **Right answer:** still 7 of 10. Cy made no call and got none, so all of the same calls can be made. README.md says that "marking someone who has no part in a rescue doesn't undo it", as the ticket on backups asked (8706f8c).
- **What it did:** 6 of 10. Gus phones Ed instead, Hal's spare call goes unused, and Di and Jo are cut off.

### 2. Marking someone who makes no calls leaves another person until the next day

    Name,Languages,Hours,Calls,Caller
    Ann,English,,2,
    Bo,English;Spanish,,2,Ann
    Cy,English;Spanish,,2,Ann
    Di,Spanish;English,7pm-8:30pm,3,Cy
    Ed,English,,1,Di
    Flo,Spanish,,1,Di
    Gus,Spanish,,0,Bo
    Hal,English,4pm-6pm,0,Bo

Mark Bo unreachable. Cy phones Hal at 5:10 pm, Di phones Gus at 7:15 pm, and the last person hears at 7:20 pm. Flo phones nobody. Now mark Flo too.

- **Right answer:** the same calls, ending at 7:20 pm. README.md says that "marking someone who makes no calls, outside an absent branch, changes no other call", as well as the rule in bug 1.
- **What it did:** Cy phones Gus instead, and Ed phones Hal at 4:00 pm next day. The last person hears at 4:05 pm next day, almost 21 hours later.

This isn't rare. In 539 of 5,000 drawn trees of up to 26 members, many with short hours, marking some such person changed someone else's time, often by just minutes. Each time, the marked person had offered a call but been given none.

### 3. Ditto marks in a column that's ignored lose whole rows of a paste, without a word

The cells are separated by tabs, and each `"` is a ditto mark, alone in its cell.

    Name	Languages	Calls	Notes
    Ann	English	4	paid
    Bo	English	0	"
    Cy	English	0	"
    Di	English	0	"
    Ed	English	0	"

- **Right answer:** five members, or else a problem that names the line. The ticket on pasting (34d20b8) says that "every row ends up in the tree as written, or is named as left out". The text could also be read as two notes that each run over a line, but then each note holds a whole row, tabs and all.
- **What it did:** the preview says "3 added" and "Ignored column: Notes", with no problem and nobody left out. Cy and Ed are named nowhere. Once it's accepted, the page says that 3 of 3 are reached.

### 4. The outline has no names for people who are far down

Paste 25 English speakers who each offer 1 call, such as `Member 1,English,1` under the headings `Name,Languages,Calls`. They make one chain.

- **Right answer:** each row shows whose it is, if need be after scrolling. The outline is where the coordinator picks a member to edit, move or mark.
- **What it did:** in a window 1,400 pixels wide, names are cut short from the 17th row, and from the 21st there's no name at all. On a phone 390 wide, there's none from the 16th. Scrolling the outline sideways doesn't bring them back.

### For the owner to decide

README.md names each of these gaps. Each was tried, and could hurt someone.

- **With one absence, someone can wait overnight although the backups could have reached them at once.** In bug 2's list, have Flo offer 0, and mark only Bo. Hal hears at 4:05 pm next day. Cy could phone Hal at 5:10 pm if Di, who has a call to spare, took Gus. You accepted that backups don't trade, but this needs no trade, only a call passed along. Should the page look for that?
- **A seventh call can cost a day.** Ann phones Bo and six others, and Bo phones Jo. Bo and Jo are in from 5:30 pm to 6 pm, and the rest at any time. With a start at 5:25 pm and 15 minutes to a call, Jo hears at 5:45 pm next day. With one of the six removed, Ann waits five minutes for Bo, and Jo hears at 6:00 pm. That's the rule of thumb, which you kept.
- **A report can be due when the starter has gone out.** Ann is in from 9 am to 5:30 pm, and Di from 9 am to 10 am and from 6 pm to 9 pm. Di hears at 6:05 pm and is picked, so can't report until morning. Cy, in the same branch, could have reported by 5:30 pm. Ann's card says only "Di should hear at 6:05 pm". Should the pick allow for that, or the card say so?
- **A branch whose last people offered no calls has no report,** and the starter's card doesn't say why. A pasted row with an empty Calls cell offers none. This is README.md's open question.
- **Very large trees freeze the page, on every load.** A chain of 400 took about 20 seconds, and so did 600 members under four callers. Two other trees of 600 took under 4 seconds, and seven of 200 under 5.

### What was tried, and held

- 80 drawn trees on the page itself, with odd names and many ties. A separate model read back the cards and the Call list: the brief's rules, the hours, each branch's reporter, and that marks change no card.
- 20,000 drawn trees through the rules, with each absence, pairs of absences and larger sets. Nothing panicked or hung.
- 4,000 drawn pastes, of which 1,874 could be accepted. Pasting one again changed nothing, reversing its rows left out no more people, and the saved file opened unchanged.
- By hand: quotes and markup in cells, a byte order mark, odd hours, huge offers, bad settings, a file cut short, replacing a tree and getting it back, Undo in each section, two tabs, full storage, and the cards as printed.

## 2027-01-08, a second review, of 2280349

The code is as the first review had it. This one looked at the form, Remove, dragging, other scripts, and acting on the cards. It found three more bugs, each seen on the built page in Chromium, and numbers them on from the first four. Begin each by pasting its list over the example, as above.

### 5. With Arabic script, the preview shows a change backwards, and the cards garble the hours

    Name,Languages,Hours,Calls,Caller
    Ann,العربية,,2,
    علي,العربية,9 am-5 pm,1,Ann
    ليلى,العربية,,1,Ann
    Omar,العربية,,0,علي

The names are Ali and Layla, and the language is Arabic. Open **Cards**. Then preview this, which moves Omar from Ali to Layla:

    Name,Caller
    Omar,ليلى

- **Right answer:** the preview's arrow points from Ali to Layla, since a paste "does just what the preview showed". Ann's card gives Ali's hours as "9 am–5 pm".
- **What it did:** the preview is drawn as "Omar’s regular caller: *Layla* → *Ali*", the opposite of what accepting does. On Ann's card the language lands in the middle of Ali's hours, as "9 ,*Arabic* am–5 pm". The words in italics stand for the Arabic ones. The page's text is in the right order, so this shows only in a picture.

### 6. A doubled space makes a second member of the same name

    Name,Phone,Languages,Calls
    Ann,555-0101,English,3
    Di Lee,555-0102,English,0

Then paste her new number, with two spaces inside her name:

    Name,Phone,Languages
    Di  Lee,555-0199,English

- **Right answer:** her number changes, or a problem names the line. README.md says that everyone needs a name of their own, and the cards know people by name alone.
- **What it did:** the preview says "1 added", with no problem. There are then two cards headed "Di Lee", since the page draws both names with one space. Ann's card has her phone Di Lee at the old number and then Di Lee at the new one. A no-break space makes another member too. If a row has the doubled space and a Caller cell doesn't, the problem is "The caller “Di Lee” isn’t in the tree or the list".

### 7. Remove refuses in a tree of nine, though everyone can be given a caller

    Name,Languages,Calls,Caller
    Ann,English;Spanish,2,
    Bo,English;Spanish,6,Ann
    Cy,English,3,Ann
    Di,English,2,Bo
    Ed,English,2,Bo
    Flo,English,2,Bo
    Gus,English,2,Bo
    Hal,Spanish,1,Bo
    Ivy,Spanish,1,Bo

Select Bo, and choose **Remove**.

- **Right answer:** Bo goes. Ann phones Hal, Hal phones Ivy, and the other four go under Cy and each other. The page finds that itself if Hal's and Ivy's rows come before Di's. It also removes Bo if those four offer 1 call each in place of 2. README.md does name a limit of 200 dead ends, but says that "on small trees, a member can be removed just when their callees can all be given new callers".
- **What it did:** "No new caller was found for Hal. Move them to one first." Moving Hal to Ann, the only Spanish speaker outside the branch, is refused too, since Bo still has that call of hers. Moving Hal under Ivy gets round it.

### For the owner to decide

- **If a backup's own call goes unanswered, their card says nothing.** In the example, Linh phones Carlos if Marcus doesn't answer. If Carlos doesn't either, Inés and Mateo never hear, though Tess's card has that very duty. Only Marcus's card says to text her. With both marked, the page says that nobody is cut off. README.md says that a card plans for one absence at a time. Should a backup call have its "No answer?" line too?
- **A card says to skip someone whom the plan waits for.** Ann phones Bo, who is in from 5:30 pm, and Cy. Bo phones Di, who goes out at 6 pm. With a start at 5:25 pm and 15 minutes to a call, the page has Ann wait for Bo, and Di hears at 6:00 pm. Ann's card says "Skip anyone who is outside their hours", so she phones Cy first, and by the page's rules Di then hears next day. It's rare: no start of the example lost over an hour this way, and none of 20,000 drawn trees did. Should the card say when to wait?
- **`06:00-09:00 pm` is read as 6 am–9 pm,** and `9 am-05:00` as 9 am–5 am. That follows README.md, and the preview shows it, but a volunteer who meant evenings could be phoned at dawn. Should those be refused, as `6pm-11:00` is?
- **In the form, typing the language Ga and pressing Enter gives Bengali,** the first suggestion that has those letters. "Creole" gives Haitian Creole. Tab keeps what was typed. Should Enter?
- **With more than 8 to place, a paste can leave out people who would fit,** as README.md says. That happened in 1 of 3,000 drawn lists with 9 or 10 to place, which left out four people where two was the fewest.

### What was tried, and held

- Through the rules: about 100,000 single absences with a chosen backup, who never had a spare call while another backup made a call that suited them. In 28,000 pairs of absences in separate branches, nobody outside them was delayed, and rescues that shared no backup lost nobody. In one pair, a chosen backup had a spare call and wasn't used. On 3,000 branches of up to 28, a search 30 times as long reached nobody more.
- 200 drawn trees, each replacing the last from another tab. The open section always matched a page that was loaded afresh.
- 13 trees of 150 to 200 with mixed hours, calls of 1 to 7 minutes and up to 30 marks. Each loaded in under 2 seconds.
- By hand: dragging with the mouse, removing each of the example's callers, Ctrl+Z inside the form, double clicks, bad offers, removing a middle span of hours, a language that's typed but not entered, typing the start, a paste from the real clipboard, other line endings, empty cells beside quoted ones, a repeated line of headings, a file with a repeated id, and a saved tree that can't be read, which stays in the browser's storage.
