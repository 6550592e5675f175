# Streaks for the Broadcast

This is a results log for an esports broadcast's researcher. You log each game's teams, players,
arena (its map) and winner. Before a match, you pick the two teams, and the page searches their
history for streaks, droughts, records at stake, milestones and first meetings. It ranks them by how
unusual they are, and gives the commentators short sentences in English or Korean, with the games
behind each.

It keeps everything in your browser, with no server. It's written in Stet, whose pages are
experimental, and has been tried only in Chromium.

## Running it

    stet run --watch    # serves it at http://127.0.0.1:8080
    stet test           # checks the code and runs its tests
    stet prove          # proves the claims
    stet release        # writes the site to site/dist; serve index.html for any unknown path

## Preparing a match

Save these lines as results.csv. Each row is a game, and the games of one match make a *series*.

    date,time,blue_team,red_team,best_of,game,arena,winner,blue_players,red_players
    2026-01-01,17:00,Owls,Foxes,3,1,Dune,Foxes,Ann; Al,Bo; Bea
    2026-01-01,17:00,Owls,Foxes,3,2,Reef,Owls,Ann; Al,Bo; Bea
    2026-01-01,17:00,Owls,Foxes,3,3,Mesa,Owls,Ann; Al,Bo; Bea
    2026-01-08,17:00,Owls,Foxes,1,1,Dune,Owls,Ann; Al,Bo; Bea

1. Open the page. A first visit shows a made-up league, so press **Start my own log**, and then
   **Remove**.
2. Go to **Results**, press **Import CSV** and choose the file. The page says "Added 2 series."
3. Go to **Match desk**. It has Owls against Foxes in a best-of-three, and offers one *fact*, "Owls
   have won 3 straight games." This is where you pick other teams, or another format, players or
   arenas. Press **See the 3 games** for the fact's games and how it was scored.
4. Press **Add to sheet**, which makes the fact a *cue*. Go to **Cue sheet**, where the cues are in
   large type to read or print, and press **Copy as text**. You get this:

       Owls vs Foxes

       1. Owls have won 3 straight games. The last such loss was on 1 Jan 2026. A sweep would make it 5.
          - 8 Jan 2026 · Won game 1 vs Foxes · Dune
          - 1 Jan 2026 · Won game 3 vs Foxes · Mesa
          - 1 Jan 2026 · Won game 2 vs Foxes · Reef

5. Once it has been said, press **Mark used**. That records an *airing*, which **On air** lists with
   its time, and the fact sinks down the desk's list.

**EN / KO** switches the sentences' language. On **Results**, you can also log, correct or delete a
series, rename or merge a name, and export the log as a backup.

## What's proved, and what's only tested

A fact is a streak, a milestone or a first. It's about a team or a player, counts either games or
series, and has up to two *conditions*: the opponent, an arena, a rival player, a teammate, opening
or deciding games, the format, or how game 1 went. Two series *clash* if a team or a player begins
both at the same moment. An airing is *contradicted* when a corrected result goes against the streak
that was said.

The proofs are about what the page works out from its log. These four things are only tested, for
every rule in the table:

- **What you see** is the screens, warnings, printout and copy, and the words and numbers in a
  sentence.
- **What goes in and out** is the buttons, the search boxes, the browser's storage and the CSV
  files.
- **Reading a result** means telling who won it, and whether it meets a condition. The proofs use
  the page's own reading, so they may not catch a mistake there.
- **Knowing a name** means telling which spellings are one name, and taking a former name for the
  current one.

| Rule | Proved | Also only tested |
|-|-|-|
| Every stated streak is unbroken under exactly the conditions that its sentence names | Its results all went one way, and each is counted once, in the order of play. Every other result under those conditions came earlier, and the last of them went the other way. The sentence has a phrase for each condition, and for no other | |
| The log has one order | It has every saved series that can be read, by date and time. It finds every clash, and no false one. Two series that clash have no sure order | |
| A best-of-one never lengthens or breaks a count about deciding games, or about what happened after game 1 | Such a fact would be just as true with no best-of-ones in the log, and so would the run that it quotes as a record. A deciding game comes after game 1, and wins the series for whichever side takes it | That a best-of-one counts everywhere else |
| Games and whole series are never mixed in one count | A fact counts only single games, or only finished series | The scoreboard's totals |
| When two facts rest on the same games, only the simpler one is offered | Apart from firsts, no two facts on offer count the same games, whether singly or as whole series. The one that's kept has no more conditions than the one that's left out | Which is simpler if they have as many conditions |
| No streak or milestone is missed | For the match on the desk, each streak that's long enough and each milestone that's near enough is offered, or else a fact at least as simple on the same games. No others are offered | Which teams, players and arenas are on the desk |
| Records, milestones and firsts are true | A streak quotes a record exactly when one is at stake, and the league's comes first. That record is the longest other run under the same conditions. A milestone counts all the matching results, and no others. A first has no matching game | Which firsts are offered, and that a run is only called a previous record if it was one |
| A sweep's number comes true | If the next result is that sweep, played by exactly the desk's players on its arenas, the streak is as long as was said. A streak that isn't on an arena lacks a number only if the sweep would add nothing. Milestones and firsts have none. The check for a match under way follows the rule under [Sweeps](#sweeps) | Which streaks on an arena have a number, and leaving the sentence out while a match may be under way |
| Facts that were used on air sink | A fact counts as used exactly when an airing that isn't contradicted was on the same games, or was the same first. Used facts go below all the others, and otherwise the higher score comes first. Ranking drops no fact | The scores, the cost of a streak that has grown, and that an airing follows a rename |
| No fact sinks because its opposite was used, and one that's still true stays used | An airing is set aside exactly while it's contradicted, and then marks no fact as used or updated. An airing of a team's or a player's streak marks their streak as used exactly when it's on the same games and goes the same way. That compares games with games, and series with series | That a contradicted airing costs no points |
| The cue sheet has only what's still true, and nothing because its opposite was chosen | Every cue is a fact that the desk offers now. On a sheet with one cue, that cue keeps its team or player and its conditions, apart from a rename, and never turns from wins to losses or back. If a rename passes a cue to an equally simple fact, that has the same games and goes the same way | That the sheet has all the cues that you chose, and no others, in your order. That includes following a correction or a rename, and keeping another tab's cues |
| A team that you've prepared for stays on the desk until you replace it, or it leaves the log | Once the desk's teams are kept, each is on its side in any log that has it. Picking a team for one side never changes the other side's team, or its picked players | That each pick, cue and airing keeps the teams. Swapping sides, following a rename, and which picks outlast **Start my own log** |
| A cue sheet that's copied or printed carries every warning that its facts may be false | Only that clashes, and names with two spellings, are found | The rest |
| No rename or merge loses a game, changes its winner or makes a clash | After any renames, a series has the same time, format and number of games, each won by the same side, blue or red. One accepted rename, applied to the log that it was checked against, changes every spelling of its two names, changes no other name, and makes no new clash. The check for a merge objects in exactly the three cases under [Renaming and merging](#renaming-and-merging) | That a saved series is given the right renames, and so the right team on each side. The rules for a new name, and that a good one is accepted |
| A rename happens whole or not at all. If it joins no histories, it changes no count, makes no used fact fresh and loses no cue | Nothing beyond the row above | All of it, and undoing a rename |
| A name has one spelling, so its spacing and capitals change no count | The form and an import save each name in one spelling, which is the log's if the log has that name. So they never give a name a second spelling. If a log already has two, both are found | That the commoner spelling is chosen, and that the counts come out the same |
| Saving harms nothing that's logged | The form and an import overwrite no other series, and never have a team begin two at once. The form saves what was typed, apart from spelling and former names | That a good series is accepted, and that an import adds every new series in the file, as it's written there. Refusing a series that's logged at another time of day, and restoring a backup with no clash in full |

The last two rules are proved against the log that the tab has as it saves. They stop in three
places:

- Two tabs that save at the same instant can split a name or double-book a team. The page then
  warns.
- Undoing a deletion is proved to be refused exactly when it would overwrite a series, or
  double-book a team with a series saved since. Picking out those saved since, and bringing the
  names up to date, are only tested.
- The sample league is saved unchecked, and only into an empty log. A test checks it.

The claims on the two functions that save rely on Stet's experimental model of a page. No claim says
anything of a call that panics or runs out of memory.

Among the tests is a fact-checker that's given just the sentences, their supporting lines and the
raw results of generated leagues. It works out each count again, looks for anything that was missed,
and plays each sweep out. The Korean goes through it too, by way of a phrasebook that shares no code
with the wording. That checks its numbers, direction, unit and conditions, but no native speaker has
read the Korean sentences or warnings.

## Rules and limits

### Logging results

- You can log a series all at once or a game at a time. Its games count at once, and the series
  counts when it's won.
- Every game needs an arena, a winner and both lineups, or a player's streak could skip a loss. A
  player who's on both teams in one series, in different games, isn't warned of.
- Results are ordered by when their series began, even if it was suspended. A team can't begin two
  series at the same moment. A player in two at once is only warned of.
- A series can't be dated before 1970 or in the future. A time later today is accepted, so check the
  form's date after midnight.
- **Log this match's result** starts with those who played last, and not with the desk's players.
- Undoing a deletion brings the series back under current names. It's refused if another series has
  taken its place, or if a merge has since made it double-book a team. A series that the form
  wouldn't accept, or that would have stopped a merge, comes back as it was. So Undo can bring back
  a clash, a second spelling or a former name, and the page then warns of it.

### Importing and exporting

A file is UTF-8 text with a row for each game. Its rows and its columns may be in any order.

| Column | What it holds |
|-|-|
| date, time | When the series began, as in 2026-01-01 and 17:00 |
| blue_team, red_team | The two teams. Rows with the same date, time and teams are one series |
| best_of | 1, 3, 5 or 7 |
| game | The game's number in its series, from 1 |
| arena | The map that it was played on |
| winner | The name of the team that won the game |
| blue_players, red_players | Each side's players, parted by semicolons, commas or line breaks. So a player's name can't have one of those |

- A file is imported whole or not at all, by the form's rules. So one that double-books a team is
  refused, even if it's a backup. An import never overwrites a series, and leaves out those that are
  already in the log, however their names are spelled.
- A file is refused if it would add a series that matches a logged one in everything but the time of
  day, unless the file has that logged one too. The message gives the teams, the date and both
  times. The form accepts a true rematch.
- With another date, format or games, or with its sides swapped, a series counts as new. So a backup
  from before such a correction can count a series twice, unless it double-books a team.
- The export holds only results, so restoring it doesn't bring back airings, cue sheets or former
  names. An old name that's imported after that counts apart, with no warning.

### The sample league

- Until you press **Start my own log**, the made-up teams count toward the league's records.
- That button removes the made-up series, even if they've been renamed in this browser, or a backup
  has brought them back under their own names. It keeps any series that has a team of your own. A
  made-up club that's renamed, exported and restored in another browser counts as your own, with no
  warning.
- The airings about made-up teams and players go too, and so do their former names. A former name
  that your own series had stays, unless it now has no results. A name of yours that took the
  sample's spelling keeps it.
- The desk keeps only the picked players and arenas that your own series have. A box that's left
  with none follows the log again.

### Names

- Names that are the same apart from capitals, spaces and invisible characters are one name, so two
  players can't share a handle. Punctuation tells names apart.
- Whatever is saved or imported takes the spelling that the log has, or else the first one met, with
  its spaces. If the log has two, it takes the commoner. The two are counted apart, under a warning,
  until you rename them, or edit and save each series that has the rarer one.
- The search on each screen finds a team, a player or an arena by any such spelling, and by its
  former names.

### Renaming and merging

Press **Rename or merge**, and pick a name. The page says how many series have it. Type its new one,
by the form's rules for names. All its spellings are renamed together, and names of other kinds are
untouched. If another of that kind has the new name, you're asked to confirm a merge, which joins
all the spellings of both under the other's commoner one.

- After a rename, the counts are those of a log that always had that name. If the browser can't save
  it, it's taken back, with a message.
- It's refused, with the reason and a series, if it would join two teams that have met, two players
  who were in one game or on opposing teams in one series, or two teams or players that began
  different series at the same moment. Two spellings of one name count as two here, so a log that
  has "Owls" against "owls" has to be corrected first.
- Airings, desk picks and every cue sheet follow a rename, though On air keeps each sentence as it
  was said. They don't follow a spelling that's changed by editing a series. One that's left over
  from an earlier bearer of the new name, who has no results now, isn't taken to be about the
  newcomer.
- The alphabet settles a tie between equally simple facts on the same games, so a rename may have a
  fact reworded and rescored. Its cue, and the cost of a grown streak, pass to the other fact only
  if a renamed name settles that tie. The cue is still its first subject's, and follows that streak,
  until the sheet is next changed.
- After a merge, both names' airings and cues apply. If two sheets are now for one pairing, the kept
  name's cues come first, and none appears twice. Merged teams pool their picked lineups, and lose
  the sheet for their match with each other. A merged player stays on the side that the kept name
  was picked for.
- Results lists the former names. Each means the current name in the form and in an import, and the
  page says so. A name may go back to its own former name, but can't take another's until that's
  forgotten. Forgetting one changes no result, airing or cue.
- **Undo** puts everything back. It's refused while the results, airings, cues, picks or former
  names differ from how the rename left them, but may be accepted once a change is reversed. So if a
  series was logged under the new name and deleted, undoing both leaves it under that name, with no
  warning.

### The desk

- The desk follows the latest series until you pick a team, a format, players or arenas, cue a fact
  or mark one used, or until the page opens on a match that has a cue sheet. Each of its two teams
  then stays until you replace it or it leaves the log. The latest series fills the place of one
  that has left.
- A team's box skips the other side's team, and **Swap sides** exchanges the two. A name that has no
  result can't be picked.
- A team starts with everyone from its last ten series who hasn't played for another team since. Its
  picked players are forgotten when it leaves the desk.
- All tabs share one desk, and all matches share one format and one list of arenas. Each pairing has
  its own cue sheet, which doesn't say which format it's for. So preparing a second match can change
  the first one's numbers, or take cues off it.

### Which facts are offered

- No fact has two conditions on one topic, such as two teammates. Players count games, and not
  series. "Never" and "record" mean in this log.
- A best-of-one counts as a game, an opening game and a series, but never meets a condition about
  deciding games or how game 1 went.
- A streak needs three series, or three games and one more for each condition.
- A record needs a run of five, and is at stake from one short of it. The league's is only for a
  team's streak that has no conditions. "Their previous longest" always came earlier. Another team's
  run may have come later, so once a streak is the league's longest, the sentence and the list of
  games call that run "the next longest", and not a record.
- A milestone is 25 or a multiple of 50 that this match could bring. One of games played, overall or
  against this opponent, may be as far off as the most games that the format allows, and one of game
  wins as far as the wins that take the match. One of series, or on one arena, has to be one away.
- Of two facts on the same games, the simpler has fewer conditions. After that it's a team before a
  player, games before series, a streak before a milestone, and the winner's side before the
  loser's. A fact rests on the games that it counts, and not on those of a record that it's chasing.
- When a fact gives way to a simpler one, its record or milestone goes with it, so a record can go
  unsaid. A milestone can hide an unbeaten run of series, and using it marks that run used.
- Firsts rest on no games, so several may be offered. One is left out if a simpler one covers it, as
  "never met" covers "never met on this arena".
- A fact scores ten points for each doubling of the odds against it, going by the team's or player's
  usual win rate. Conditions cost points, and a record adds some. The score is a guide, and not
  statistics.

### Sweeps

A streak ends with what's riding on the match, as in "A sweep would make it 5.", or for a drought,
"Being swept would make it 6." Before a best-of-one, that's "A win" or "A loss". The desk, the
sheet, the printout and the copy all give the same number, in both languages. The searches don't
read this sentence.

The number assumes that the desk's players play every game, and counts only what the streak itself
would:

| A streak of | A sweep adds |
|-|-|
| Games, whether overall, against this opponent, facing a rival or alongside a teammate | The wins that take the match: 1, 2, 3 or 4 |
| Opening games, or series | 1 |
| Deciding games, series won after losing game 1, or series lost after winning it | Nothing, so there's no sentence |
| Games on one arena | 1 in a best-of-one with only that arena picked. Otherwise there's no sentence, since even one picked arena isn't taken to host every game |

While both teams' latest series is an unfinished one with each other, the match may be under way, so
no fact has the sentence. If a team began two series at the same moment, each counts as its latest.

### Airings and cues

- A fact stays used if it's worded another way, if a corrected date reorders its games, or if a
  transfer turns two players' first meeting round. It shows as fresh again if its series is deleted
  and logged anew. So does a first, if one of its names is corrected by editing a series.
- A streak that has grown since it aired, by a new result or by an older one that's filled in, comes
  back 25 points lower for each time that it aired under the same conditions. It keeps its cue too.
- An airing is contradicted while the team or player that its streak named, however that's now
  spelled, has the opposite result in any game that it counted, or in any series if it counted
  series. It then marks no fact as used or updated, and costs no points. It stays on the On air
  screen, and counts again if the correction is reversed.
- Milestones and firsts are never contradicted, and a series that's corrected to unfinished
  contradicts no streak of series. Nor is a streak contradicted once its team or player has been
  taken out of those games. So if one edit replaces them and also turns the winner round, the new
  streak on those games shows as used.
- A cue that's no longer offered comes off the sheet, with a notice, as when a correction turns a
  winning streak into a drought. An airing or a cue that an early version saved, without its
  streak's direction, can't tell the two apart.

### Warnings

- Every screen warns when its facts may be false, and offers them all the same. It warns of the
  made-up league, a name with two spellings, a clash, and series or renames that can't be read.
- Both spellings are named, with □ for an invisible character. Series that clash both count. A saved
  series that can't be read, or isn't a possible result, is left out. If a rename can't be read, the
  older results have their former name again.
- A printout has the same warnings, in English. A copy has them under its title and in its own
  language, with the same names, series or count, and no advice.
- Every screen also says how many airings can't be read, since a used fact may then show as fresh.
  That makes no fact false, so it isn't in the copy.
- A series, an airing or a rename that can't be read can't be cleared from the page, so its warning
  stays. Cue sheets or desk picks that can't be read open empty, with no warning.

### Speed

These times are for a log of 10,000 games, in Chromium 156 on a four-core Xeon.

| Step | Ten teams of 6 players, on 7 arenas | Four teams of 25 players, on 40 arenas |
|-|-|-|
| Importing the log | 0.8 s | 0.8 s |
| Renaming a player | 0.2 s | 0.2 s |
| Picking a team | 0.6 s | 16 s |

In the first league, each earlier rename added about 5 ms to a change in the log.

## The code

| In site/src | What's there |
|-|-|
| rules/ | The log, the search and the checks, with their claims. They know nothing of the page |
| rules/specs/ | Definitions and lemmas that state what's proved, and never run. agenda.stet says just which facts are searched for |
| wording/ | The sentences, warnings and refusals, and the fact-checker that tests the sentences |
| state/ | What's kept in the browser. results.stet has the two functions that save a series |
| views/ | The screens and their tests, whose shared steps are in page_steps.tests |

A rename is one saved record, and rewrites nothing. Series, airings, cue sheets and picks each note
the latest rename when they were saved, and are read through the later ones (rules/renames.stet). So
a version from before renames would show what was saved earlier under its former names.

The page uses Stet's look, data tables, sortable list, combobox, dialogs, toasts, tooltips, icons
and file button. It leaves the tabs widget, since each screen has its own address and the kinds of
fact are a filter on one list. It leaves extra/undo, which keeps copies of one whole value, since
the log is many records that tabs share.
