# Streaks for the Broadcast

An esports results log that searches its own history for what's worth saying before the next match:
streaks, droughts, records at stake, milestones and first meetings. It runs in the browser with no
server. It's written in Stet, whose pages are experimental, and has been tried only in Chromium.

    stet run --watch    # serves it at http://127.0.0.1:8080
    stet test           # checks the code and runs its tests
    stet prove          # proves the claims
    stet release        # writes the site to site/dist; serve index.html for any unknown path

## Rules and limits that the owner has settled

- When a fact gives way to a simpler one, its record or milestone goes with it, as the brief says. So a
  record can go unsaid. A milestone can hide an unbeaten run of series, and using it marks that run used.
- A file that double-books a team is refused whole, even if it's a backup. A player in two series at
  once is only warned of, and clashing series both count. A player who's on both teams in one series, in
  different games, isn't warned of.
- A suspended series counts at its start. A time later today is accepted, so check the form's date after
  midnight.
- Undo may bring back a second spelling, under the warning.
- A rename's Undo may be accepted after a change that was reversed. If a series was logged under the new
  name and deleted, undoing both leaves it under that name, with no warning.
- The export holds only results, so a restore doesn't bring back airings, cue sheets or former names.
  The Results screen says so. An old name that's imported after that counts apart, with no warning.
- A made-up club that's renamed, exported and restored in another browser counts as your own, so its
  series stay after **Start my own log**, with no warning. A name of yours that took the sample's
  spelling keeps it.
- There's one desk for all tabs, with one format and one list of arenas for all matches, and a sheet
  doesn't say which format it's for. A team's picked players are forgotten when it leaves the desk. So
  preparing a second match can change the first one's numbers, or take cues off it.
- The desk starts with everyone from a team's last ten series. **Log this match's result** starts with
  those who played last, and not with the desk's players.
- One arena picked for a longer match isn't taken to host every game.
- A printout's warnings are in English. Only the copy translates them.
- A name that has no result can't be picked. Cues and desk picks follow a rename, but aren't carried
  over to a spelling that's changed by editing a series.
- If one edit turns the winner round and also replaces the team or player that a streak named, its
  airing isn't contradicted, so the new streak on those games shows as used. Nor is a streak of series
  contradicted by a series that's corrected to unfinished.
- A series, an airing or a rename that can't be read can't be cleared from the page, so its warning stays. Cue
  sheets or desk picks that can't be read open empty, with no warning.

## Using it

A first visit opens on a made-up league. Press **Start my own log** before you enter real results,
or the made-up teams will count toward the league's records. That also clears them if a backup has
brought them back under their own names, or if they've been renamed in this browser, and their former
names go with them. It keeps any series that has a team of your own. Of the players and arenas picked at
the desk, it keeps only those that your own series have, and a box that's left with none follows the log
again.

- **Match desk.** Pick two teams, and check the format, players and arenas. The facts come most
  unusual first. Open one to see its games and how it was scored. **Mark used** sinks it. A team's box
  skips the other side's team, and **Swap sides** exchanges the two.
- **Cue sheet.** The facts that you chose, in large type with their games, to read, copy or print.
  **EN / KO** switches the sentences between English and Korean.
- **Results.** Log a series, all at once or a game at a time, and correct or delete one. The log is
  kept only in this browser, so export it as CSV to back it up. Import takes the same columns.
  **Rename** renames or merges a team, a player or an arena.
- **On air.** What has been said, and when.

The search on each screen finds a team, a player or an arena whatever its spaces, capitals or
invisible characters, in the log or as typed. It finds one by its former names too.

### What stays on the desk

The desk follows the latest series until you pick a team, a format, players or arenas, cue a fact or
mark one used. Its two teams then count as picked, and each stays until you replace it or it leaves the
log, whatever is logged, imported, corrected or deleted. The latest series fills the place of one that
has left. A match that has a cue sheet as the page opens counts as picked too.

### Records

A streak that's longer than any other in the league goes on "That's the league's longest streak. The next
longest is 6, by Elk.", and a drought says "drought". The other run may have come later, so neither the
sentence nor the list of its games calls it a record. "Their previous longest" always came earlier.

### Importing an old backup

A file is refused whole if it would add a series that matches a logged one in everything but the time
of day, unless the file has that logged one too. Names match as they do for "already in the log". The
message gives the teams, the date and both times. The form accepts a true rematch.

**With another date or other games, a series counts as new,** and so it does with its sides swapped or
another format. So a backup from before such a correction can still count a series twice, unless it
double-books a team.

### What a sweep would make it

After its follow-up, a streak says what's riding on the match: "A sweep would make it 16.", or for a
drought, "Being swept would make it 6." Before a best-of-one, that's "A win" or "A loss". It's on the
desk's cards, the Cue sheet screen, the printout and the copy, which all give the same number in both
languages. Milestones and firsts don't have it. It changes no fact, score, order, cue or airing, and
the searches don't read it.

- It takes it that **the players picked at the desk play every game.**
- While both teams' latest series is an unfinished one with each other, **the match may be under way,
  so no fact has the sentence.**

The number counts only what the streak itself would, under the conditions that its sentence names:

| A streak of | A sweep adds |
|-|-|
| Games, whether overall, against this opponent, facing a rival or alongside a teammate | The wins that take the match: 1, 2, 3 or 4 |
| Opening games, or series | 1 |
| Deciding games, series won after losing game 1, or series lost after winning it | Nothing, so there's no sentence |
| Games on one arena | The page can't tell which games will be there, so there's no sentence. The exception is a best-of-one with only that arena picked, which adds 1 |

Where the ticket was silent: if a team began two series at the same moment, each counts as its latest.

### Warnings

Every screen warns of the made-up league, split names, clashes, and series or renames that can't be
read, since facts may then be false. Facts are still offered. A printed cue sheet has those warnings, and so does
a copied one: under its title and in its language, with the same names, series or count, and no advice.

Every screen also says how many airings can't be read, since a used fact may then show as fresh. That
makes no fact false, so it isn't in the copy.

### Correcting a winner

A streak that aired is *contradicted* while the team or player that it named, however that's now
spelled, has the opposite result in any game that it counted, or in any series if it counted series.
That airing then marks no fact as used or updated, and costs no points. It stays on the On air
screen, and counts again if the correction is reversed. Milestones and firsts are never contradicted,
and nor is a streak whose team or player has been taken out of those games.

A cue for a winning streak never becomes a drought, nor the reverse. It comes off with the usual
notice. An airing or a cue that was saved before the page kept a streak's direction can't tell the two
apart.

### Renaming and merging

Pick a name and type its new one, by the form's rules for names. The page says how many series have
it. All its spellings are renamed together, and names of other kinds are untouched. If another of that
kind has the new name, you're asked to confirm a merge, and the other's spelling is kept.

- It happens whole or not at all, and the counts are then those of a log that always had that name.
  It never loses a game, changes its winner or makes a clash.
- It's refused, with the reason and a series, if it would join two teams that have met, two players
  who were in one game or on opposing teams in one series, or two teams or players that began
  different series at the same moment.
- Airings, desk picks and every pairing's cue sheet follow. A rename that joins no histories changes
  no count, makes no used fact fresh and loses no cue, though a fact may be reworded and rescored
  where the alphabet settles a tie. On air keeps each sentence as it was said.
- After a merge, both names' airings and cues apply. If two sheets are now for one pairing, the kept
  name's cues come first, and none appears twice.
- Results lists the former names. One means the current name in the form and in an import, and the
  page says so. Undoing a deletion brings the series back under current names.
- A name may go back to its own former name, but can't take another's until that's forgotten.
  Forgetting one changes no result, airing or cue.
- **Undo** puts everything back. It's refused while the results, airings, cues, picks or former names
  differ from how the rename left them.

Where the ticket was silent:

- A merge joins all the spellings of both names, under the other's commoner one. Two spellings of one
  name count as two for the refusals, so a log that has "Owls" against "owls" has to be corrected first.
- Merged teams pool their picked lineups, and lose the sheet for their match with each other. A merged
  player stays on the side that the kept name was picked for.
- An airing, a cue or a pick may be left over from an earlier bearer of the new name, who has no
  results now. A rename doesn't take it to be about the newcomer.
- A cue, and the cost of a grown streak, pass to an equally simple fact on the same games only if a
  renamed name settles that tie. The cue is still its first subject's, and follows that streak, until
  the sheet is next changed.
- Undoing a deletion is refused if a merge has since made it double-book a team. If the series itself
  would have stopped the merge, it comes back as it was, and every screen warns of the former name
  as it does of a second spelling.
- **Start my own log** keeps a former name that her own series had, unless it now has no results.
- A rename that the browser can't save is taken back, with a message. If a saved one can't be read,
  every screen and the copy warn of it, since the older results then have their former name again.

## The rules that it keeps

A *fact* is a streak, a milestone or a first. It's about a team or a player, counts either games or
series, and has up to two conditions: the opponent, an arena, a rival player, a teammate, opening or
deciding games, the format, or how game 1 went. No two are on one topic, such as two teammates.
rules/agenda.stet says just which are searched. An *airing* is the record that a fact was used on air,
and a *cue* is a fact on the cue sheet. Two series *clash* if a team or a player begins both at the same
moment.

The proofs are about what the page works out from its log. These are only tested, for every rule below:

- **What you see:** the screens, warnings, printout and copy, and the words and numbers in a sentence.
- **What goes in and out:** the buttons, the search boxes, the browser's storage and the CSV files.
- **Reading a result:** who won it, and whether it meets a condition. The proofs use the page's own
  reading, so they may not catch a mistake there.
- **Knowing a name:** which spellings are one name, and taking a former name for the current one.

| Rule | Proved | Also only tested |
|-|-|-|
| Every stated streak is unbroken under exactly the conditions that its sentence names | Its results all went one way, and each is counted once, in the order of play. Every other result under those conditions came earlier, and the last of them went the other way. The sentence has a phrase for each condition, and for no other | |
| The log has one order | It has every saved series that can be read, by date and time. It finds every clash, and no false one. Two series that clash have no sure order | |
| A best-of-one never lengthens or breaks a count about deciding games, or about what happened after game 1 | Such a fact would be just as true with no best-of-ones in the log, and so would the run that it quotes as a record. A deciding game comes after game 1, and wins the series for whichever side takes it | That a best-of-one counts everywhere else |
| Games and whole series are never mixed in one count | A fact counts only single games, or only finished series | The scoreboard's totals |
| When two facts rest on the same games, only the simpler one is offered | Apart from firsts, no two facts on offer count the same games, whether singly or as whole series. The one that's kept has no more conditions than the one that's left out | Which is simpler if they have as many conditions |
| No streak or milestone is missed | For the match on the desk, each streak that's long enough and each milestone that's near enough is offered, or else a fact at least as simple on the same games. No others are offered | Which teams, players and arenas are on the desk |
| Records, milestones and firsts are true | A streak quotes a record exactly when one is at stake, and the league's comes first. That record is the longest other run under the same conditions. A milestone counts all the matching results, and no others. A first has no matching game | Which firsts are offered, and that a run is only called a previous record if it was one |
| A sweep's number comes true | If the next result is that sweep, played by exactly the desk's players on its arenas, the streak is as long as was said. A streak that isn't on an arena lacks a number only if the sweep would add nothing. Milestones and firsts have none. The check for a match under way follows the rule given above | Which streaks on an arena have a number, and leaving the sentence out while a match may be under way |
| Facts that were used on air sink | A fact counts as used exactly when an airing that isn't contradicted was on the same games, or was the same first. Used facts go below all the others, and otherwise the higher score comes first. Ranking drops no fact | The scores, the cost of a streak that has grown, and that an airing follows a rename |
| No fact sinks because its opposite was used, and one that's still true stays used | An airing is set aside exactly while it's contradicted, and then marks no fact as used or updated. An airing of a team's or a player's streak marks their streak as used exactly when it's on the same games and goes the same way. That compares games with games, and series with series | That a contradicted airing costs no points |
| The cue sheet has only what's still true, and nothing because its opposite was chosen | Every cue is a fact that the desk offers now. On a sheet with one cue, that cue keeps its team or player and its conditions, apart from a rename, and never turns from wins to losses or back. If a rename passes a cue to an equally simple fact, that has the same games and goes the same way | That the sheet has all the cues that you chose, and no others, in your order. That includes following a correction or a rename, and keeping another tab's cues |
| A team that you've prepared for stays on the desk until you replace it, or it leaves the log | Once the desk's teams are kept, each is on its side in any log that has it. Picking a team for one side never changes the other side's team, or its picked players | That each pick, cue and airing keeps the teams. Swapping sides, following a rename, and which picks outlast **Start my own log** |
| A cue sheet that's copied or printed carries every warning that its facts may be false | Only that clashes, and names with two spellings, are found | The rest |
| No rename or merge loses a game, changes its winner or makes a clash | After any renames, a series has the same time, format and number of games, each won by the same side, blue or red. One accepted rename, applied to the log that it was checked against, changes every spelling of its two names, changes no other name, and makes no new clash. The check for a merge objects in exactly the three cases given above | That a saved series is given the right renames, and so the right team on each side. The rules for a new name, and that a good one is accepted |
| A rename happens whole or not at all. If it joins no histories, it changes no count, makes no used fact fresh and loses no cue | Nothing beyond the row above | All of it, and undoing a rename |
| A name has one spelling, so its spacing and capitals change no count | The form and an import save each name in one spelling, which is the log's if the log has that name. So they never give a name a second spelling. If a log already has two, both are found | That the commoner spelling is chosen, and that the counts come out the same |
| Saving harms nothing that's logged | The form and an import overwrite no other series, and never have a team begin two at once. The form saves what was typed, apart from spelling and former names | That a good series is accepted, and that an import adds every new series in the file, as it's written there. Refusing a series that's logged at another time of day, and restoring a backup with no clash in full |

A fact that was used shows as fresh again if its series is deleted and logged anew. So does a first, if
one of its names is corrected by editing a series.

The last two rules are proved against the log that the tab has as it saves. They stop in three places:

- Two tabs that save at the same instant can split a name or double-book a team. The page then warns.
- Undoing a deletion is proved to be refused exactly when it would overwrite a series, or double-book a
  team with a series saved since. Picking out those saved since, and bringing the names up to date, are
  only tested. A series that the form wouldn't accept, such as one that was in a clash, comes back as
  it was.
- The sample league is saved unchecked, and only into an empty log. A test checks it.

The claims are in site/src/rules and site/src/wording, and on the two functions that save in
site/src/state/results.stet. Those two rely on Stet's experimental model of a page. A claim says
nothing of a call that panics or runs out of memory. Each saved series is checked as it's read, and one
that isn't a possible result is left out with a warning.

Among the tests is a fact-checker that's given just the sentences, their supporting lines and the raw
results of generated leagues. It works out each count again, and looks for a streak, a record, a
milestone or a first that was missed. It also plays each sweep out, to check that number. The Korean
goes through it too, by way of a phrasebook that shares no code with the wording. That checks its
numbers, direction, unit and conditions, but it hasn't been read by a native speaker, and nor have the
Korean warnings.

## Where the brief was silent

- "Never" and "record" mean in this log. An arena is a map. Players count games, and not series.
- An unfinished series' games count at once, and the series counts when it's won. A best-of-one
  counts as a game, an opening game and a series. It never meets "deciding", "after winning game 1"
  or "after losing game 1".
- A streak needs three series, or three games and one more for each condition. A record needs a run
  of five, and is at stake from one short of it. The league's is only for a team's streak that has no
  conditions. A milestone is 25 or a multiple of 50 that this match could bring.
- A milestone of games played, overall or against this opponent, may be as far off as the most games
  that the format allows, and one of game wins as far as the wins that take the match. A milestone
  of series, or on one arena, has to be one away.
- Simpler means fewer conditions. After that it's a team before a player, games before series, a
  streak before a milestone, and the winner's side before the loser's. A fact rests on the games
  that it counts, and not on those of a record that it's chasing.
- First meetings rest on no games, so several may be offered. One is left out if a simpler one
  covers it, as "never met" covers "never met on this arena".
- A fact scores ten points for each doubling of the odds against it, going by the team's or player's
  usual win rate. Conditions cost points, and a record adds some. It's a guide, and not statistics.
- A fact stays used if it's worded another way, if a corrected date reorders its games, or if a
  transfer turns two players' first meeting round.
- A streak that has grown since it aired, by a new result or by an older one that's filled in, comes
  back 25 points lower for each time that it aired under the same conditions. It keeps its cue too.
- Names that are the same apart from case, once all their spaces and invisible characters are taken
  out, are one name, so two players can't share a handle. Punctuation tells names apart. The spelling
  that's shown is the one that the log already has, or else the first one met, with its spaces.
- A log that was saved with two spellings of a name opens with every series, and **shows a warning
  that names both** on every screen. The two are counted apart until you edit and save each series
  that has the rarer one. Whatever is saved or imported takes the commoner spelling. The warning
  shows an invisible character as □.
- Every game needs both lineups, or a player's streak could skip a loss. A series can't be dated in
  the future, and a team can't begin two at the same moment.
- If a log has two series at the same moment with a team or a player in both, **every screen warns of
  it**, and both are counted until you correct one.
- A file is imported whole or not at all, and never overwrites a series. Semicolons, commas or line
  breaks part the players in a cell, so a player's name can't have one.

With 10,000 games among ten five-a-side teams with a substitute each, importing took about four
seconds in Chromium, and picking a team about one and a half. On a faster machine, where importing took
0.7 seconds, a rename took 0.1 to 0.3. Each earlier rename adds up to 5 ms there to any change in the log.
Large squads are slower: with four teams of 25 players on 40 arenas, picking a team took 15 seconds.

## The code

In site/src, rules/ has the log and the search, and wording/ turns facts into sentences. Neither
knows about the page. state/ keeps things in the browser, and views/ draws them. In rules/, agenda,
harms, order, same_games, record_book, repeats, admission, joining and riding never run. They state
what's proved.

A rename is one saved record, and rewrites nothing. Series, airings, cue sheets and picks each note the
latest rename when they were saved, and are read through the later ones (rules/renames.stet). So a
version from before renames would show what was saved earlier under its former names.

It uses Stet's look, data tables, sortable list, combobox, dialogs, toasts, tooltips, icons and file
button. It leaves the tabs widget, since each screen has its own address and the kinds of fact are a
filter on one list. It leaves extra/undo, which keeps copies of one whole value, since the log is
many records that tabs share.
