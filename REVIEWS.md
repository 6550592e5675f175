# Reviews

## 9 January 2027, at 97edd8d

Three bugs, all seen in the built site in Chromium. Unless it says otherwise, each case starts after
**Start my own log**, and its series are at 17:00 in January 2026, on Dune.

### Bugs, worst first

**1. Logging a result can move the desk to another match, and the cue sheet goes blank.** This is
TICKET.md's case 5, as a new user would do it.

- *Input:* Log Owls beating Foxes 3–0 on the 1st. The desk already shows Owls and Foxes, so leave the
  team boxes alone. Pick Bo5, add "Owls have won 3 straight games." to the sheet, mark it used, and
  pick Bo3. Log or import Owls beating Elk in a best-of-one on the 2nd. Open Cue sheet.
- *Right:* The sheet is still Owls vs Foxes, and its cue is "Owls have won 4 straight games.", with
  "A sweep would make it 6." Case 5 says so, and README.md says that a grown streak keeps its cue.
- *Seen:* The sheet is "Owls vs Elk", and says "There's nothing on this sheet yet", with no notice. A
  second tab that's open on the sheet goes blank too. The cue comes back if she picks Foxes again. It
  doesn't happen once she has changed a team box by hand.

**2. A renamed sample club survives Start my own log after a restore, and the warning goes.**

- *Input:* On a first visit, rename Seoul Magpies to T1, and export. In another browser, press Start my
  own log, and import that file. The made-up league's notice is back, so press Start my own log again.
- *Right:* No series are left, or else the page still warns. README.md says that it clears the made-up
  teams "if a backup has brought them back, or if they've been renamed". She logged none of these.
- *Seen:* 52 made-up series stay, with no warning. The desk offers "Incheon Gulls have lost 14 straight
  games. That has passed the league's previous longest drought: 12, by Suwon Sentries."

**3. A rename can be undone after the results changed and changed back, which can split a team with no
warning.** This is unlikely, since it all has to happen while the rename's ten-second Undo is showing.

- *Input:* Owls beat Foxes 3–0 on the 1st. Rename Owls to Nova. Import Nova losing a best-of-one to Elk
  on the 2nd, and delete that series. Press the rename's Undo, and then the deletion's.
- *Right:* The first Undo is refused, as README.md says it is after a change, "even if they were then
  changed back by hand". Failing that, the series comes back as the Owls'.
- *Seen:* Both are accepted. The log has Owls on the 1st and Nova on the 2nd, and says "Owls have won 3
  straight games. There's no such loss on record." Mark used and then Mark unused doesn't stop that
  Undo either, though that does no harm.

### For the owner to decide

README.md or a ticket allows each of these. I tried them, and they could still hurt.

- **All sheets share one format, and no sheet says which.** Prepare Owls–Foxes as a Bo5, another match
  as a Bo3, and pick Owls and Foxes again. Their sheet now says "A sweep would make it 5." in place of 6.
- **The desk starts with everyone from a team's last ten series.** A player who has missed the last
  nine still gets "A sweep would make it 5.", though nobody picked her.
- **A restore forgets former names.** Rename Owls to Nova, restore the export in another browser, and
  import a loss by "Owls". Nova's streak stands, with no warning.
- **A backup may not restore.** If two tabs double-book a team, the export is refused whole until the
  file is edited.
- **A suspended series counts at its start,** so games lost when it resumes don't end a streak from the
  days between.
- **A time later today is accepted,** and the form suggests 17:00 today. So a result that's logged
  after midnight can be ordered after that day's earlier matches.
- **"Used" can be wrong after a correction.** A series that's deleted and logged anew makes its fact
  fresh. One edit that replaces Owls with Elk and gives Foxes the games sinks Foxes' new streak as used.
- **A record can go unsaid.** When Owls' five straight wins are all against Foxes, nothing says that
  Foxes have equaled the league's longest drought.
- **A cue sheet that can't be read opens empty,** with no warning.

### What else I tried, and found nothing in

- 45 generated leagues with transfers, substitutes, unfinished series and shuffled rows, each in three
  formats. A separate program recounted all 1,884 English sentences, played out 954 sweeps, and looked
  for two facts on the same games. Four renames in each league lost no cue and no used mark.
- Files that were cut short, doubled, empty or badly quoted, and a round trip of 19 odd names.
- Korean typed through an input method, searches with odd spacing, double clicks, moving a cue past one
  that had come off, a full device, and a three-page printout.
- 10,000 games among 500 teams or on 200 arenas, and 40,000 games. No step took over five seconds.

### What's called proved

In a copy, I planted three slips, and each file's claims were still proved: a sheet of two cues comes
up empty and one of three gains every fact; a saved series has its teams swapped as it's read; and an
import skips its fourth series. The committed code does none of these. README.md now says that those
parts are only tested.
