# Reviews

## 9 January 2027, at 97edd8d

Three bugs, all seen in the built site in Chromium. Unless it says otherwise, each case starts after
**Start my own log**, and its series are at 17:00 in January 2026, on Dune.

### Bugs, worst first

**1. Logging a result can move the desk to another match, and the cue sheet goes blank.** This is
TICKET.md's case 5, as a new user would do it.

- *Input:* Log Owls beating Foxes 3–0 on the 1st. The desk already shows Owls and Foxes, so leave the
  team boxes alone. Pick Bo5, add "Owls have won 3 straight games." to the sheet, mark it used, and
  pick Bo3. Log or import Owls beating Elk in a best-of-one on the 2nd. Open Cue sheet.
- *Right:* The sheet is still Owls vs Foxes, and its cue is "Owls have won 4 straight games.", with
  "A sweep would make it 6." Case 5 says so, and README.md says that a grown streak keeps its cue.
- *Seen:* The sheet is "Owls vs Elk", and says "There's nothing on this sheet yet", with no notice. A
  second tab that's open on the sheet goes blank too. The cue comes back if she picks Foxes again. It
  doesn't happen once she has changed a team box by hand.

**2. A renamed sample club survives Start my own log after a restore, and the warning goes.**

- *Input:* On a first visit, rename Seoul Magpies to T1, and export. In another browser, press Start my
  own log, and import that file. The made-up league's notice is back, so press Start my own log again.
- *Right:* No series are left, or else the page still warns. README.md says that it clears the made-up
  teams "if a backup has brought them back, or if they've been renamed". She logged none of these.
- *Seen:* 52 made-up series stay, with no warning. The desk offers "Incheon Gulls have lost 14 straight
  games. That has passed the league's previous longest drought: 12, by Suwon Sentries."

**3. A rename can be undone after the results changed and changed back, which can split a team with no
warning.** This is unlikely, since it all has to happen while the rename's ten-second Undo is showing.

- *Input:* Owls beat Foxes 3–0 on the 1st. Rename Owls to Nova. Import Nova losing a best-of-one to Elk
  on the 2nd, and delete that series. Press the rename's Undo, and then the deletion's.
- *Right:* The first Undo is refused, as README.md says it is after a change, "even if they were then
  changed back by hand". Failing that, the series comes back as the Owls'.
- *Seen:* Both are accepted. The log has Owls on the 1st and Nova on the 2nd, and says "Owls have won 3
  straight games. There's no such loss on record." Mark used and then Mark unused doesn't stop that
  Undo either, though that does no harm.

### For the owner to decide

README.md or a ticket allows each of these. I tried them, and they could still hurt.

- **All sheets share one format, and no sheet says which.** Prepare Owls–Foxes as a Bo5, another match
  as a Bo3, and pick Owls and Foxes again. Their sheet now says "A sweep would make it 5." in place of 6.
- **The desk starts with everyone from a team's last ten series.** A player who has missed the last
  nine still gets "A sweep would make it 5.", though nobody picked her.
- **A restore forgets former names.** Rename Owls to Nova, restore the export in another browser, and
  import a loss by "Owls". Nova's streak stands, with no warning.
- **A backup may not restore.** If two tabs double-book a team, the export is refused whole until the
  file is edited.
- **A suspended series counts at its start,** so games lost when it resumes don't end a streak from the
  days between.
- **A time later today is accepted,** and the form suggests 17:00 today. So a result that's logged
  after midnight can be ordered after that day's earlier matches.
- **"Used" can be wrong after a correction.** A series that's deleted and logged anew makes its fact
  fresh. One edit that replaces Owls with Elk and gives Foxes the games sinks Foxes' new streak as used.
- **A record can go unsaid.** When Owls' five straight wins are all against Foxes, nothing says that
  Foxes have equaled the league's longest drought.
- **A cue sheet that can't be read opens empty,** with no warning.

### What else I tried, and found nothing in

- 45 generated leagues with transfers, substitutes, unfinished series and shuffled rows, each in three
  formats. A separate program recounted all 1,884 English sentences, played out 954 sweeps, and looked
  for two facts on the same games. Four renames in each league lost no cue and no used mark.
- Files that were cut short, doubled, empty or badly quoted, and a round trip of 19 odd names.
- Korean typed through an input method, searches with odd spacing, double clicks, moving a cue past one
  that had come off, a full device, and a three-page printout.
- 10,000 games among 500 teams or on 200 arenas, and 40,000 games. No step took over five seconds.

### What's called proved

In a copy, I planted three slips, and each file's claims were still proved: a sheet of two cues comes
up empty and one of three gains every fact; a saved series has its teams swapped as it's read; and an
import skips its fourth series. The committed code does none of these. README.md now says that those
parts are only tested.

## 9 January 2027, a second review, at 495af26

Three more bugs, all seen in the built site in Chromium. Cases start as in the review above, whose
bugs I didn't try again. Ann plays for Owls and Bo for Foxes, unless a case says otherwise.

### Bugs, worst first

**4. "The league's previous longest streak" can name a run that was never the record.**

- *Input:* Yaks beat Foxes 3–0 on the 1st and 2–0 on the 2nd, and lose a best-of-one to them on the 3rd.
  Owls beat Foxes 4–0 on the 4th and the 5th. Pick Owls and Foxes, and add "Owls have won 8 straight
  games." to the sheet. It rightly goes on "That has passed the league's previous longest streak: 5, by
  Yaks." Now import Elk beating Yaks 3–0 on the 6th and the 7th.
- *Right:* Elk's 6 isn't called the previous record. Owls had their 8 before Elk had played a game, and
  the record that they passed was the Yaks' 5. README.md's "longest other run" does give 6, but the
  sentence says more than that, and it's false.
- *Seen:* The card, the sheet and the copy say "That has passed the league's previous longest streak: 6,
  by Elk.", with no warning. The Korean says the same: "종전 리그 최다 기록(Elk, 6연승)".

**5. Arenas that were picked in the sample league hide every arena fact in her own log.**

- *Input:* On a first visit, take Salt Flats out of the desk's Arenas, and press Start my own log. Import
  Owls beating Foxes 4–0 on Dune on the 1st, and losing a best-of-one to them on Reef on the 2nd.
- *Right:* The desk has Dune and Reef, and offers "Owls have won 4 straight games on Dune." Her only pick
  was among made-up arenas, for a made-up match, and she has cleared that league.
- *Seen:* The Arenas box is empty, and no fact names an arena, even after a reload and picking the teams
  again. There's no notice. Pressing Reset players and arenas brings the streak back.

**6. Picking one team by keyboard can replace the other.**

- *Input:* On a first visit, have Incheon Gulls on blue and Seoul Magpies on red. With the focus on the
  closed Blue team box, type "Su".
- *Right:* Suwon Sentries against Seoul Magpies, since she changed only the blue team.
- *Seen:* Suwon Sentries against Incheon Gulls, with that match's facts. The arrow keys do the same
  whenever they go past the red team. The scoreboard does show the change.

### For the owner to decide

Each of these is allowed by README.md, or could be meant. I saw them all, and they could hurt.

- **A milestone can hide an unbeaten run, and mark it used.** Owls win their first eight series, six by
  2–1 and two by 2–0. Before a Bo3 the desk has "Owls are 3 away from 25 games played.", and not "Owls
  have won 8 straight series." Mark the milestone used, and pick Bo1. The streak is now last, as "Used on
  air", though nobody said it.
- **An old backup can count a series twice, with no warning.** Owls beat Foxes 3–0. Export, correct the
  time to 20:00, and import that file. It's added again, and "Owls have won 6 straight games."
- **Preparing a second match takes cues off the first.** Add a signing, Eve, to the Owls' players and cue
  her streak. Pick two other teams, and come back: Eve is gone, and so is her cue. All matches also share
  one list of arenas, so dropping Dune for one takes the other's Dune cues off. Both give the usual notice.
- **Log this match's result ignores the desk's players.** With Ann taken off the desk and Eve left on,
  the form still starts with Ann, who played last. Saved like that, it gives Ann the win.
- **A player can be on both teams in one series.** A file whose game 2 has the two lineups swapped is
  taken with no warning. The desk then has Ann and Bo for Owls, and nobody for Foxes.
- **All tabs share one desk.** A tab that's showing the commentators their sheet goes blank when she
  picks the next match in another.
- **A Korean printout says in English that the league is made up.** Only the copy translates warnings.
- **The sample's spellings outlast it.** Import a player "ZERO" and then press Start my own log, and he
  stays "Zero", after a made-up player.

### What else I tried, and found nothing in

- Reloading just after a save, and reloading or killing the browser during an import of 10,000 games.
  Each import was kept whole or not at all.
- A frozen tab, and one brought back by Back, after another tab broke a cued streak. Four first visits
  at once. Deleting a cued and used series, and undoing that.
- The form by real keys: players typed, pasted or left unconfirmed, a name that begins another, and
  half-typed or impossible dates. Three time zones, and a phone's width.
- Files as a spreadsheet might write them: other forms of date and time, blank rows, and stray commas.
  Names such as `__proto__` and `<b>x</b>`. Double clicks on Take off and on both Forget buttons.
- 10,000 games with 668 airings and two renames, where picking a team took about a second. It took 15
  with 10,000 games among just four teams, each of 25 players, on 40 arenas.

I didn't check README.md's account of what's proved, which the issue left out.
